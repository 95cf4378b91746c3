#!/usr/bin/env node
// Acts on the built page while it's still adding files, which a page test can't.
import assert from "node:assert/strict";
import { setTimeout as sleep } from "node:timers/promises";
import { drawing, test } from "./chromium.mjs";

const latin1 = Buffer.from("caf\xe9 light", "latin1");
const notUtf8 = "isn’t plain text in UTF-8. Open it, and paste its text here.";

// This runs in the page. No file is read until `allowReads` says so.
function holdReads() {
  let allowed = 0;
  const read = Blob.prototype.arrayBuffer;
  window.allowReads = (count) => (allowed += count);
  Blob.prototype.arrayBuffer = async function () {
    if (this.name?.endsWith(".txt")) {
      while (allowed === 0) await new Promise((resolve) => setTimeout(resolve, 5));
      allowed -= 1;
    }
    return read.call(this);
  };
}

const allowReads = (tab, count) => tab.run((it) => void allowReads(it), count);

async function begin(tab) {
  await tab.reloadAfter(holdReads);
  await tab.see("119 occurrences");
  await tab.openTexts();
}

function longFiles(count, refused) {
  return Array.from({ length: count }, (_, at) => [
    `${at + 1}.txt`,
    at + 1 === refused ? latin1 : `light text${at} ${"and so ".repeat(7999)}`,
  ]);
}

await test("a file that's refused after the dialog is closed is named", async (tab) => {
  await begin(tab);
  await tab.openFiles(longFiles(60, 51));
  await allowReads(tab, 10);
  await tab.see("10 texts, 160,000 words");
  await tab.click("Close");
  await allowReads(tab, 50);
  await tab.see("944,000 words, from 59 texts");
  assert.deepEqual(await tab.texts("main [role=alert]"), [`51.txt ${notUtf8}`]);
});

await test("it's still named when files that were waiting have had their turn", async (tab) => {
  await begin(tab);
  await tab.openFiles(longFiles(59, 59));
  await allowReads(tab, 10);
  await tab.see("10 texts, 160,000 words");
  await tab.openFiles([["more.txt", "one more light"]]);
  await allowReads(tab, 50);
  await tab.see("59 texts, 928,003 words");
  assert.deepEqual(await tab.texts("form [role=alert]"), [`59.txt ${notUtf8}`]);
});

// Each kind of file has its contents, and the reason that it's refused.
const kinds = [
  (name) => [`light of ${name}`],
  () => [latin1, notUtf8],
  () => ["…", "has no words in it."],
  () => ["The first light", "is already here, as “first”."],
];

// Returns the sentences that should show, and the number of texts that there should be. It pastes
// only while files are waiting, since afterward that clears the message.
async function takeDrawnSteps(tab, below) {
  const refusals = [];
  let [texts, serial, unread, isOpen] = [1, 0, 0, true];
  for (let step = 0; step < 24; step++) {
    const move = ["open files", "read one", "read one", "paste", "close"][below(5)];
    if (move !== "read one" && !isOpen) await tab.openTexts();
    if (move !== "read one") isOpen = move !== "close";
    if (move === "close") await tab.click("Close");
    if (move === "read one" && unread > 0) {
      unread -= 1;
      await allowReads(tab, 1);
      await sleep(30);
    }
    if (move === "paste" && unread > 0) {
      await tab.run(() => document.querySelector("textarea").focus());
      await tab.send("Input.insertText", { text: `light pasted ${texts++}` });
      await tab.click("Add text");
    }
    if (move === "open files") {
      const files = Array.from({ length: 1 + below(3) }, () => {
        const name = `${serial++}.txt`;
        const [contents, reason] = kinds[below(kinds.length)](name);
        if (reason) refusals.push(`${name} ${reason}`);
        else texts += 1;
        return [name, contents];
      });
      unread += files.length;
      await tab.openFiles(files);
    }
  }
  if (!isOpen) await tab.openTexts();
  return { refusals, texts };
}

for (const seed of [1, 2, 3, 4]) {
  await test(`every file is added or named, through drawn steps (${seed})`, async (tab) => {
    await begin(tab);
    await tab.openFiles([["first.txt", "The first light"]]);
    await allowReads(tab, 1);
    await tab.see("1 text, 3 words");
    const { refusals, texts } = await takeDrawnSteps(tab, drawing(seed));
    await tab.openFiles([["last.txt", "The last light"]]);
    await allowReads(tab, 1000);
    await tab.focus("Include last");
    assert.deepEqual(await tab.texts("form [role=alert]"), refusals);
    await tab.click("Close");
    await tab.see(`from ${texts + 1} texts.`);
    assert.deepEqual(await tab.texts("main [role=alert]"), refusals);
  });
}
