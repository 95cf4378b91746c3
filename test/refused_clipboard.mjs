#!/usr/bin/env node
// Has the browser refuse to write to the clipboard, which a page test can't.
import assert from "node:assert/strict";
import { test } from "./chromium.mjs";

const dawn =
  "Scanned in poor light by a volunteer. Morning light fell on the light boat, and light winds " +
  "rose. Copy this light edition freely.";
const texts = [
  { title: "Dawn", body: dawn },
  { title: "Dusk", body: "The light fails, light by light, and we go home." },
  { title: "Tide", body: "A light boat came in on the tide, and the men drew it up again." },
];

// This runs in the page.
function refuseToCopy() {
  const refuse = () => Promise.reject(new DOMException("Refused.", "NotAllowedError"));
  Object.assign(Clipboard.prototype, { write: refuse, writeText: refuse });
  document.execCommand = () => false;
}

await test("rows that the browser won't copy aren't said to be copied", async (tab) => {
  await tab.reloadAfter(refuseToCopy);
  await tab.addTexts(texts, "3 texts, 48 words");
  await tab.click("Copy out");
  await tab.click("Copy 9 visible rows");
  await tab.see("This browser wouldn’t copy that. Try a download instead.");
  assert.doesNotMatch((await tab.texts("body")).join(), /Copied/);
});
