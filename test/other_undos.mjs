#!/usr/bin/env node
// Undoes from the browser's menu, and after an input method, which a page test can't.
import assert from "node:assert/strict";
import { setTimeout as sleep } from "node:timers/promises";
import { test } from "./chromium.mjs";

const [first, second] = [2, 4].map((word) => `Sense for word ${word} of Dusk`);
const note = "Note for word 4 of Dusk";
const bar = "Sense for many rows";

async function begin(tab) {
  const dusk = { title: "Dusk", body: "The light fails, light by light." };
  await tab.addTexts([dusk], "1 text, 6 words");
  await tab.type(first, "glow");
  await tab.focus(bar);
  await tab.see("1 of 3 rows labeled");
}

async function press(tab, key) {
  await tab.send("Input.dispatchKeyEvent", { type: "rawKeyDown", ...key });
  await tab.send("Input.dispatchKeyEvent", { type: "keyUp", key: key.key });
  await sleep(100);
}

// It's the command that the menu gives, with no key that the page knows.
const undoByMenu = (tab) => press(tab, { key: "Unidentified", commands: ["undo"] });
const undoByKey = (tab) => press(tab, { key: "z", modifiers: 2, commands: ["undo"] });

const values = (tab, names) =>
  tab.run((all) => all.map((it) => document.querySelector(`[aria-label="${it}"]`).value), names);

for (const field of [second, note, bar]) {
  await test(`the menu's Undo does what the key does (${field})`, async (tab) => {
    await begin(tab);
    await tab.type(field, "x");
    await undoByMenu(tab);
    assert.deepEqual(await values(tab, [first, field]), ["glow", ""]);
    await undoByMenu(tab);
    assert.deepEqual(await tab.texts(".news"), ["Undone: edited 1 row"]);
    assert.equal(await tab.run(() => document.activeElement.ariaLabel), field);
    await tab.click("Redo");
    await tab.see("Redone");
    assert.deepEqual(await values(tab, [first, field]), ["glow", ""]);
  });

  await test(`Ctrl+Z brings back no half-composed letter (${field})`, async (tab) => {
    await begin(tab);
    await tab.focus(field);
    for (const text of ["m", "み", "みz", "みず"]) {
      const caret = { selectionStart: text.length, selectionEnd: text.length };
      await tab.send("Input.imeSetComposition", { text, ...caret });
    }
    await tab.send("Input.insertText", { text: "水" });
    assert.deepEqual(await values(tab, [first, field]), ["glow", "水"]);
    await undoByKey(tab);
    assert.deepEqual(await values(tab, [first, field]), ["glow", ""]);
  });
}

await test("the menu's Undo changes no label from a button or the search box", async (tab) => {
  await begin(tab);
  for (const control of ["Group by nothing", "Word to find"]) {
    await tab.focus(control);
    await undoByMenu(tab);
    assert.deepEqual(await values(tab, [first]), ["glow"]);
  }
});
