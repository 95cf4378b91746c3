#!/usr/bin/env node
// Takes a thesis's worth of work through the built page, a reload, a restore and a trim: 60 texts, a
// million words and a thousand labeled rows. What it expects is noted down as the texts are made up.
import assert from "node:assert/strict";
import { test, timed, workIn } from "./chromium.mjs";

// Letters of two, three and four bytes would show up an offset that's counted in other units.
const stems = ["reed", "café", "don’t", "свет", "λόγος", "水", "𐌰𐌱", "tide", "marsh", "eel"];
const gaps = [" ", " ", " ", ", ", " ", ".\r\n", " ", "—", " "];

// Each "lamp" has one of these before it, to filter by. The last kind is left without a sense.
const kinds = ["oilfed", "gasfed", "arclit", "wicked", "candled", "unlit"];

// Every 25th word is "the". The first text has a habit, which is 138 of the 200 oilfed lamps.
function makeText(number) {
  const title = `Text ${number}`;
  const length = number === 0 ? 56_000 : 13_000 + 100 * number;
  const words = Array.from({ length }, (_, at) =>
    at % 25 === 0 ? "the" : stems[at % stems.length] + (((at + number) * 7919) % 2003),
  );
  const lamps = Array.from({ length: number === 0 ? 138 : 18 }, (_, nth) => {
    const serial = (number - 1) * 18 + nth;
    const kind = number === 0 || serial >= 1000 ? kinds[0] : kinds[1 + (serial % 5)];
    const at = 400 * nth + 12;
    words.splice(at - 1, 2, kind, "lamp");
    return { title, wordNumber: at + 1, kind, sense: "", note: "" };
  });
  const body = words.map((word, at) => word + gaps[at % gaps.length]).join("");
  return { title, length, lamps, body };
}

const texts = Array.from({ length: 60 }, (_, number) => makeText(number));
const lamps = texts.flatMap((text) => text.lamps);
const summary = (count) => `${count} occurrences in 1,000,000 words, from 60 texts.`;

// This runs in the page. A browser's Map or Set holds 2^24 items, and a collection can have more
// words than that. With the limit under a million, a step here fails if it keeps one for each word.
function shrinkMaps() {
  for (const [{ prototype }, name] of [[Map, "set"], [Set, "add"]]) {
    const insert = prototype[name];
    prototype[name] = function (key, value) {
      if (this.size >= 500_000) throw new RangeError("Map maximum size exceeded");
      return insert.call(this, key, value);
    };
  }
}

async function find(tab, typed, count) {
  await tab.type("Word to find", typed);
  await tab.click("Find");
  await tab.see(summary(count));
}

async function labelInBulk(tab, kind) {
  await tab.type("Filter rows", kind);
  await tab.type("Sense for many rows", `sense ${kinds.indexOf(kind)}`);
  await tab.click("Label 200 visible rows");
  await tab.click("Show all");
  await tab.see("Label 1,200 visible rows");
  for (const lamp of lamps) if (lamp.kind === kind) lamp.sense = `sense ${kinds.indexOf(kind)}`;
}

async function writeNote(tab, lamp, note) {
  await tab.type(`Note for word ${lamp.wordNumber} of ${lamp.title}`, note);
  lamp.note = note;
}

// Returns the cells below the header. No cell here has a quote or a line break of its own.
async function download(tab, choice, name) {
  await tab.click("Copy out");
  await tab.click(choice);
  const lines = (await tab.takeDownload(name)).trimEnd().split(/\r?\n/).slice(1);
  const cell = /(?:"(.*?)"|(.*?)),/g;
  return lines.map((line) => [...`${line},`.matchAll(cell)].map((it) => it[1] ?? it[2]));
}

async function checkRows(tab, expected = lamps) {
  const rows = await download(tab, "Download every row as CSV", "concordance.csv");
  assert.deepEqual(
    rows.map(([title, number, , word, , sense, note]) => [title, number, word, sense, note]),
    expected.map((lamp) => [lamp.title, `${lamp.wordNumber}`, "lamp", lamp.sense, lamp.note]),
  );
}

async function checkHeadings(tab) {
  await tab.click("Group by sense");
  const headings = await download(tab, "Download 6 headings as CSV", "second-look.csv");
  const senses = ["sense 0", "sense 1", "sense 2", "sense 3", "sense 4", ""];
  const hitsOf = (sense) =>
    texts.map((text) => text.lamps.filter((it) => it.sense === sense).length);
  assert.deepEqual(headings.map((cells) => cells.slice(9).map(Number)), senses.map(hitsOf));
  assert.deepEqual(headings.slice(0, 2).map((cells) => cells.slice(0, 9).join("|")), [
    "sense 0|200|1000000|0.20|Text 0|62|944000|0.066|Mostly one text",
    "sense 1|200|1000000|0.20|Text 1|196|986900|0.20|No text dominates",
  ]);
}

// This runs in the page, since a page test can't read a style.
function lookOfPlaceholder(selector) {
  const { color, font } = getComputedStyle(document.querySelector(selector), "::placeholder");
  return `${color} ${font}`;
}

// Texts 1 to 20 are one author's, under two spellings, and the next 20 are another's.
async function giveAuthors(tab) {
  await tab.openTexts();
  for (let number = 1; number <= 40; number++) {
    const author = number > 20 ? "Bell" : number % 2 ? "Ames" : "AMES";
    await tab.type(`Author of Text ${number}`, author);
  }
  const emptySense = await tab.run(lookOfPlaceholder, ".sense");
  assert.match(emptySense, /italic/);
  assert.equal(await tab.run(lookOfPlaceholder, ".text-author"), emptySense);
  await tab.focus("Close");
  await tab.click("Close");
  await tab.see("20 texts have no author.");
}

// Both authors have 72 hits of sense 1, and Ames has fewer words: 281,000.
async function checkAuthors(tab) {
  await tab.click("Leave out author");
  const headings = await download(tab, "Download 6 headings as CSV", "second-look.csv");
  assert.equal(
    headings[1].slice(0, 12).join("|"),
    "sense 1|200|1000000|0.20|Ames|128|719000|0.18|No author dominates|0|72|72",
  );
  assert.equal(headings[1].length, 9 + 22);
  await tab.click("Leave out text");
}

async function work(tab) {
  await timed("add the texts", async () => {
    await tab.see("119 occurrences");
    await tab.addTexts(texts, "60 texts, 1,000,000 words");
  });
  await timed("find 1,200 rows", () => find(tab, "lamp", "1,200"));
  await timed("label 1,000 of them", async () => {
    await tab.click("Group by nothing");
    for (const lamp of lamps.slice(0, 5)) await writeNote(tab, lamp, `near ${lamp.wordNumber}`);
    for (const kind of kinds.slice(0, 5)) await labelInBulk(tab, kind);
    await tab.see("1,000 of 1,200 rows labeled");
  });
  await timed("find 41,200 rows", () => find(tab, "the, LA*P", "41,200"));
  await timed("label them all, and undo that", async () => {
    await tab.type("Sense for many rows", "slip");
    await tab.click("Label 41,200 visible rows");
    await tab.see("41,200 of 41,200 rows labeled");
    await tab.click("Undo");
    await tab.see("1,000 of 41,200 rows labeled");
  });
  await timed("redo that from a row, type there, and undo both by key", async () => {
    const pressControl = (key) =>
      tab.send("Input.dispatchKeyEvent", { type: "rawKeyDown", key, modifiers: 2 });
    await tab.run(() => document.querySelector(".occurrence .note").focus());
    await pressControl("y");
    await tab.see("41,200 of 41,200 rows labeled");
    await tab.send("Input.insertText", { text: "a slip" });
    await pressControl("z");
    await pressControl("z");
    await tab.see("Undone: labeled 41,200 rows");
    await tab.see("1,000 of 41,200 rows labeled");
  });
  await find(tab, "lamp", "1,200");
  await checkRows(tab);
  await writeNote(tab, lamps[6], "typed just before the reload");
  await timed("reopen", async () => {
    await tab.reload();
    await tab.see(summary("1,200"));
  });
  await checkRows(tab);
  await checkHeadings(tab);
  await timed("refuse a row for every word, and reopen", async () => {
    await tab.type("Word to find", "*");
    await tab.click("Find");
    await tab.reload();
    await tab.see("1,000,000 occurrences");
    assert.match(await tab.run(() => document.body.innerText), /Too many to list/);
  });
  await find(tab, "lamp", "1,200");
  await timed("give 40 texts an author", () => giveAuthors(tab));
  await checkAuthors(tab);
  await checkRows(tab);
}

async function restore(tab, backup) {
  await tab.see("119 occurrences");
  await timed("restore in another browser", async () => {
    await tab.restore(backup);
    await tab.see("Restored 60 texts");
  });
  await tab.reload();
  await find(tab, "lamp", "1,200");
  await checkRows(tab);
  await checkAuthors(tab);
  await checkHeadings(tab);
  assert.ok((await tab.backUp()) === backup, "the restored work gives another backup");
}

async function cut(tab, verb, wordNumber, count) {
  await tab.focus(`Sense for word ${wordNumber} of Text 0`);
  await tab.run(() => document.activeElement.closest("tr").querySelector(".keyword").click());
  await tab.click(`${verb} the text here`);
  await tab.click(`Cut ${count} words`);
}

// The longest text keeps just the 1,201 words from its second lamp to its fifth.
async function trim(tab) {
  await tab.click("Group by nothing");
  await timed("trim the longest text", async () => {
    await cut(tab, "Start", 413, "412");
    await tab.see("1,199 occurrences in 999,588 words");
  });
  await cut(tab, "End", 1201, "54,387");
  await tab.see("1,066 occurrences in 945,201 words");
  const left = lamps.slice(1, 5).map((lamp) => ({ ...lamp, wordNumber: lamp.wordNumber - 412 }));
  await checkRows(tab, [...left, ...lamps.slice(138)]);
}

let backup;
await test("a million words are added, labeled, reopened and backed up", async (tab) => {
  await tab.runInEveryLoad(shrinkMaps);
  await work(tab);
  await timed("back up", async () => (backup = await tab.backUp()));
  const kept = workIn(backup).texts;
  assert.ok(texts.every((text, at) => kept[at].body === text.body), "a text isn't kept exactly");
});

await test("a fresh browser restores them, and trims one", async (tab) => {
  await tab.runInEveryLoad(shrinkMaps);
  await restore(tab, backup);
  await trim(tab);
});
