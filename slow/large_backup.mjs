#!/usr/bin/env node
// Backs up and restores 112 texts of 150,000 words, or as many as its argument says. That takes
// minutes, so the gate leaves it out: stet build && SITE=site/tmp/site slow/large_backup.mjs
import assert from "node:assert/strict";
import { drawing, limits, test, timed } from "../test/chromium.mjs";

Object.assign(limits, { waitMs: 600_000, runMs: 1_800_000 });

const count = Number(process.argv[2] ?? 112);
const length = 150_000;
const summary = `${(count * length).toLocaleString("en")} words, from ${count} texts.`;
const senses = [[1, "first"], [count, "last"]];
const common = "The of and to a in I that was he it her with don’t café morning".split(" ");

// Each begins with its one "light". Half of its other words are common ones.
function makeNovel(number) {
  const below = drawing(number);
  const words = Array.from({ length: length - 1 }, (_, at) => {
    const word = below(2) ? common[below(common.length)] : `word${below(20_000).toString(36)}`;
    return word + (at % 12 === 11 ? ".\n" : " ");
  });
  return [`Novel ${number}.txt`, `light ${words.join("")}`];
}

// Only the rows in sight are drawn.
async function focusSense(tab, number) {
  await tab.click("Group by nothing");
  await tab.run((top) => document.querySelector("#lines").scrollTo(0, top), 28 * (number - 1));
  await tab.focus(`Sense for word 1 of Novel ${number}`);
}

async function checkWork(tab) {
  await tab.see(summary);
  await tab.see(`2 of ${count} rows labeled`);
  for (const [number, sense] of senses) {
    await focusSense(tab, number);
    assert.equal(await tab.run(() => document.activeElement.value), sense);
  }
}

async function backUp(tab) {
  await tab.click("Back up");
  assert.deepEqual(await tab.texts("[role=alert]"), []);
  return tab.takeBackup();
}

async function restore(tab, backup) {
  await tab.restore(backup);
  await tab.see(`Restored ${count} texts`);
  await checkWork(tab);
}

let backup;
await test("a large collection is backed up, and asked about before a restore", async (tab) => {
  await tab.see("119 occurrences");
  const samples = await backUp(tab);
  const novels = Array.from({ length: count }, (_, at) => makeNovel(at + 1));
  await timed("add the texts", async () => {
    await tab.openTexts();
    await tab.openFiles(novels);
    await tab.click("Close");
    await tab.see(summary);
  });
  for (const [number, sense] of senses) {
    await focusSense(tab, number);
    await tab.send("Input.insertText", { text: sense });
  }
  await timed("back up", async () => (backup = await backUp(tab)));
  console.log(`The file has ${Math.round(Buffer.byteLength(backup) / 1e6)} MB.`);
  await timed("ask about a backup of the samples", async () => {
    await tab.chooseBackup(samples);
    await tab.see(`You now have ${count} texts of your own`);
  });
  await tab.click("Cancel");
  await checkWork(tab);
  assert.ok((await backUp(tab)) === backup, "a no changed the work");
  await timed("restore over the same work", () => restore(tab, backup));
});

await test("a fresh browser restores it", async (tab) => {
  await tab.see("119 occurrences");
  await timed("restore", () => restore(tab, backup));
  await timed("reopen", async () => {
    await tab.reload();
    await checkWork(tab);
  });
  assert.ok((await backUp(tab)) === backup, "the restored work gives another backup");
});
