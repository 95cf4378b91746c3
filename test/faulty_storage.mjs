#!/usr/bin/env node
// Breaks the browser's storage under the built page, in ways that a page test can't.
import assert from "node:assert/strict";
import { backupOf, test } from "./chromium.mjs";

// The faults run in the page. Its texts are in IndexedDB, and its labels and ticks in localStorage.
function refuseToReadTexts() {
  indexedDB.open = () => {
    throw new DOMException("Refused.", "SecurityError");
  };
}

function neverLoadTexts() {
  indexedDB.open = () => new EventTarget();
}

// Counts the writes to both stores once `arm` is called, and refuses the one with this number. If
// `isCutOff`, it refuses all the later ones too, which is what a closed tab would leave.
function refuseWrite(number, isCutOff) {
  let count = -Infinity;
  window.arm = () => (count = 0);
  window.hasRefused = () => count >= number;
  const writes = [[IDBObjectStore, "put"], [IDBObjectStore, "delete"], [Storage, "setItem"]];
  for (const [{ prototype: store }, name] of writes) {
    const write = store[name];
    store[name] = function (...values) {
      count += 1;
      if (count < number || (count > number && !isCutOff)) return write.apply(this, values);
      this.transaction?.abort();
      throw new DOMException("Full.", "QuotaExceededError");
    };
  }
}

// Another tab's restore, with no texts or labels, takes effect as this one stores its first text.
function restoreMeanwhile() {
  const put = IDBObjectStore.prototype.put;
  IDBObjectStore.prototype.put = function (...values) {
    IDBObjectStore.prototype.put = put;
    const key = Object.keys(localStorage).find((it) => it.endsWith("labels"));
    localStorage[key] = JSON.stringify({ labels: {}, last_restore: { id: "r", set_aside: [] } });
    return put.apply(this, values);
  };
}

const ames = { id: "a", title: "Ames", body: "The light of day." };

// These differ in their texts, their authors, their ticks and their labels, so any mixture is neither.
const earlier = backupOf({
  texts: [{ id: "c", title: "Cole", body: "One light more.", author: "Cy" }, { ...ames, title: "Amy" }],
  set_aside: ["a"],
  labels: { "4@c": { sense: "lamp", note: "" }, "4@a": { sense: "oops", note: "" } },
});
const restored = backupOf({
  texts: [{ ...ames, author: "Ann" }, { id: "b", title: "Bell", body: "A light load." }],
  set_aside: ["b"],
  labels: { "4@a": { sense: "sun", note: "" }, "2@b": { sense: "weight", note: "" } },
});

async function restoreEarlier(tab) {
  await tab.see("occurrences in");
  await tab.restore(earlier);
  await tab.see("Restored 2 texts");
}

async function backUpAfterReload(tab) {
  await tab.reload();
  await tab.see("occurrences in");
  return tab.backUp();
}

await test("texts that the browser refuses to read are reported over the table", async (tab) => {
  await tab.see("119 occurrences");
  assert.deepEqual(await tab.texts("main [role=alert]"), []);
  await tab.reloadAfter(refuseToReadTexts);
  await tab.see("119 occurrences");
  assert.deepEqual(await tab.texts("main [role=alert]"), [
    "Some of your saved texts couldn’t be read, so they aren’t counted. Try reloading.",
  ]);
  await tab.click("Back up");
  await tab.see("saved texts couldn’t be read. The file would lack that work.");
});

await test("she's told that a backup would lack texts that haven't loaded", async (tab) => {
  await tab.reloadAfter(neverLoadTexts);
  await tab.click("Back up");
  await tab.see("haven’t loaded yet. The file would lack that work.");
});

// Returns whether the page says that it restored the work.
async function restoreWithFault(tab, number, isCutOff) {
  await restoreEarlier(tab);
  await tab.reloadAfter(refuseWrite, number, isCutOff);
  await tab.see("120 occurrences");
  await tab.run(() => arm());
  await tab.restore(restored);
  await tab.see("estored");
  return (await tab.texts(".toasts")).join().includes("Restored 2 texts");
}

function breakEachWrite(fault, isCutOff) {
  return test(`a restore that ${fault} at any write happens whole or not at all`, async (tab) => {
    const outcomes = new Set();
    for (let number = 1, isFaulty = true; isFaulty; number++) {
      const isRestored = await restoreWithFault(tab, number, isCutOff);
      const expected = isRestored ? restored : earlier;
      assert.equal(await tab.backUp(), expected, `write ${number}`);
      isFaulty = await tab.run(() => hasRefused());
      if (isFaulty) outcomes.add(isRestored);
      assert.equal(await backUpAfterReload(tab), expected, `write ${number}, and a reload`);
    }
    assert.equal(outcomes.size, 2, "no fault fell on one side of the write that decides");
  });
}

// These are the slow ones, so they run side by side.
await Promise.all([breakEachWrite("fails", false), breakEachWrite("is cut off", true)]);

await test("a restore gives way to one that another tab finishes first", async (tab) => {
  await restoreEarlier(tab);
  await tab.reload();
  await tab.see("120 occurrences");
  await tab.run(restoreMeanwhile);
  await tab.restore(restored);
  await tab.see("wasn’t restored");
  assert.equal(await backUpAfterReload(tab), backupOf({}));
});
