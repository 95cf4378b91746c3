#!/usr/bin/env node
// Acts on the built page while it's still adding files, which a page test can't.
import assert from "node:assert/strict";
import { writeFileSync } from "node:fs";
import { join } from "node:path";
import { test } from "./chromium.mjs";

const latin1 = Buffer.from("caf\xe9 light", "latin1");
const notUtf8 = "isn’t plain text in UTF-8. Open it, and paste its text here.";

// This runs in the page. No file is read until `allowReads` says so.
function holdReads() {
  let allowed = 0;
  const read = Blob.prototype.arrayBuffer;
  window.allowReads = (count) => (allowed += count);
  Blob.prototype.arrayBuffer = async function () {
    if (this.name?.endsWith(".txt")) {
      while (allowed === 0) await new Promise((resolve) => setTimeout(resolve, 5));
      allowed -= 1;
    }
    return read.call(this);
  };
}

const allowReads = (tab, count) => tab.run((it) => void allowReads(it), count);

async function begin(tab) {
  await tab.reloadAfter(holdReads);
  await tab.see("119 occurrences");
  await openDialog(tab);
}

async function openDialog(tab) {
  await tab.click("Your texts");
  await tab.see("Add a text");
}

// Each is a name and its contents.
async function openFiles(tab, files) {
  for (const [name, contents] of files) writeFileSync(join(tab.folder, name), contents);
  await tab.chooseFiles("dialog", files.map(([name]) => join(tab.folder, name)));
}

function longFiles(count, refused) {
  return Array.from({ length: count }, (_, at) => [
    `${at + 1}.txt`,
    at + 1 === refused ? latin1 : `light text${at} ${"and so ".repeat(7999)}`,
  ]);
}

await test("a file that's refused after the dialog is closed is named", async (tab) => {
  await begin(tab);
  await openFiles(tab, longFiles(60, 51));
  await allowReads(tab, 10);
  await tab.see("10 texts, 160,000 words");
  await tab.click("Close");
  await allowReads(tab, 50);
  await tab.see("944,000 words, from 59 texts");
  assert.deepEqual(await tab.texts("main [role=alert]"), [`51.txt ${notUtf8}`]);
});

await test("it's still named when files that were waiting have had their turn", async (tab) => {
  await begin(tab);
  await openFiles(tab, longFiles(59, 59));
  await allowReads(tab, 10);
  await tab.see("10 texts, 160,000 words");
  await openFiles(tab, [["more.txt", "one more light"]]);
  await allowReads(tab, 50);
  await tab.see("59 texts, 928,003 words");
  assert.deepEqual(await tab.texts("form [role=alert]"), [`59.txt ${notUtf8}`]);
});
