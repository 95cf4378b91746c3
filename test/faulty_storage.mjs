#!/usr/bin/env node
// Breaks the browser's storage under the built page, in ways that a page test can't.
import assert from "node:assert/strict";
import { mkdtempSync, rmSync } from "node:fs";
import { tmpdir } from "node:os";
import { join } from "node:path";
import { withTab } from "./chromium.mjs";

// Each test has a fresh browser.
async function test(name, steps) {
  const folder = mkdtempSync(join(tmpdir(), "concordance-"));
  try {
    console.log(name);
    await withTab(process.env.SITE, folder, steps);
  } finally {
    rmSync(folder, { recursive: true, force: true, maxRetries: 10 });
  }
}

// The faults run in the page. Its texts are in IndexedDB, and its labels and ticks in localStorage.
function refuseToReadTexts() {
  indexedDB.open = () => {
    throw new DOMException("Refused.", "SecurityError");
  };
}

await test("texts that the browser refuses to read are reported over the table", async (tab) => {
  await tab.see("119 occurrences");
  assert.deepEqual(await tab.texts("main [role=alert]"), []);
  await tab.reloadAfter(refuseToReadTexts);
  await tab.see("119 occurrences");
  assert.deepEqual(await tab.texts("main [role=alert]"), [
    "Some of your saved texts couldn’t be read, so they aren’t counted. Try reloading.",
  ]);
});
