#!/usr/bin/env node
// Reads strips back from pictures of the built page, since a bar can be there and not show.
import assert from "node:assert/strict";
import { readdirSync } from "node:fs";
import { backupOf, drawing, test } from "./chromium.mjs";

const samples = readdirSync(new URL("../site/src/samples", import.meta.url));

// Restoring is far quicker than opening this many files.
async function load(tab, texts, labels = {}) {
  const set_aside = samples.map((name) => `sample-${name}`);
  await tab.see("occurrences in");
  await tab.restore(backupOf({ texts, set_aside, labels }));
  await tab.see("Restored");
  await tab.click("Headings only");
}

// Each has its hits of "light", and then 40 other words.
function makeText(at, hits) {
  const body = "light ".repeat(hits) + `word${at} `.repeat(40);
  return { id: `t${at}`, title: `Text ${at + 1}`, body };
}

// This runs in the page. For each column of pixels in each strip, it counts those that are inked,
// and those in the biggest contributor's red. The line that the bars stand on is one pixel.
async function measureStrips(png) {
  const bytes = Uint8Array.from(atob(png), (it) => it.charCodeAt(0));
  const picture = await createImageBitmap(new Blob([bytes]));
  const pen = new OffscreenCanvas(picture.width, picture.height).getContext("2d");
  pen.drawImage(picture, 0, 0);
  return [...document.querySelectorAll(".strip")].map((strip) => {
    const { left, top, width, height } = strip.getBoundingClientRect();
    const paper = pen.getImageData(left - 2, top, 1, 1).data;
    return Array.from({ length: width }, (_, x) => {
      const { data } = pen.getImageData(Math.round(left) + x, top - 1, 1, height + 3);
      const column = { inked: 0, red: 0 };
      for (let at = 0; at < data.length; at += 4) {
        if (paper[1] - data[at + 1] > 30) column.inked += 1;
        if (data[at] - data[at + 1] > 50) column.red += 1;
      }
      return column;
    });
  });
}

async function lookAtStrips(tab, width) {
  const size = { width, height: 1200, deviceScaleFactor: 1, mobile: false };
  await tab.send("Emulation.setDeviceMetricsOverride", size);
  const { data } = await tab.send("Page.captureScreenshot");
  return tab.run(measureStrips, data);
}

const fullHeight = 30;

await test("one text of 2,000 has a full bar, and eight have a low mark each", async (tab) => {
  const hitsIn = (number) => (number === 501 ? 30 : number % 200 === 0 && number <= 1600 ? 1 : 0);
  await load(tab, Array.from({ length: 2000 }, (_, at) => makeText(at, hitsIn(at + 1))));
  assert.deepEqual(await tab.texts(".count, .spread small, .rates b, .rates cite, .verdict"), [
    "38", "in 9 of 2,000 texts", "0.47", "0.10", "Text 501", "Mostly one text",
  ]);
  for (const width of [1280, 390]) {
    const [columns] = await lookAtStrips(tab, width);
    const shapes = columns.map((it) => (it.red >= fullHeight ? "I" : it.inked > 1 ? "." : " "));
    assert.deepEqual(shapes.join("").match(/I+|\.+/g)?.map((run) => run[0]), [..."..I......"]);
    assert.ok(Math.abs(shapes.indexOf("I") / shapes.length - 0.25) < 0.02);
    assert.ok(columns.every((it) => it.inked <= 3 || it.red >= fullHeight));
  }
});

// In each spread, one contributor has most of the hits. The first two have it at an end.
function drawSpreads(count, below) {
  return [0, count - 1, below(count), below(count), below(count)].map((biggest) => {
    const spread = Array(count).fill(0);
    for (let other = 0; other < 6; other++) spread[below(count)] = 1 + below(3);
    spread[biggest === 0 ? 1 : biggest - 1] = 12;
    spread[biggest] = 36;
    return spread;
  });
}

// Gives each spread a sense. With authors, each contributor has a second text, which has no hits.
async function loadSpreads(tab, spreads, hasAuthors) {
  const labels = {};
  const texts = spreads[0].flatMap((_, at) => {
    const senses = spreads.flatMap((spread, group) => Array(spread[at]).fill(`${group}`));
    senses.forEach((sense, nth) => (labels[`${6 * nth}@t${at}`] = { sense, note: "" }));
    const text = makeText(at, senses.length);
    const works = [text, makeText(at + spreads[0].length, 0)];
    return hasAuthors ? works.map((it) => ({ ...it, author: `Author ${at}` })) : [text];
  });
  await load(tab, texts, labels);
}

// A bar may be up to three pixels from its own place, and a pixel or two from its own height.
function checkStrip(columns, spread, what) {
  const step = columns.length / spread.length;
  const isNear = (x, at) => at * step - 3 <= x + 0.5 && x + 0.5 <= (at + 1) * step + 3;
  const heightOf = (hits) => (hits === 0 ? 1 : Math.max(3, (fullHeight * hits) / 36));
  spread.forEach((hits, at) => {
    const near = columns.filter((_, x) => isNear(x, at));
    if (hits === 36) assert.ok(near.some((it) => it.red >= fullHeight), `${what}: no full red bar`);
    const isMarked = near.some((it) => it.inked >= Math.floor(heightOf(hits)));
    assert.ok(hits === 0 || isMarked, `${what}: number ${at + 1} has too low a mark, or none`);
  });
  columns.forEach((column, x) => {
    const most = Math.max(...spread.filter((_, at) => isNear(x, at)));
    assert.ok(column.inked <= heightOf(most) + 2, `${what}: pixel ${x} is too tall`);
    assert.ok(column.red === 0 || most === 36, `${what}: pixel ${x} is red`);
  });
}

await test("a strip shows each one's hits, at any number of texts or authors", async (tab) => {
  const below = drawing(1);
  const counts = [2 + below(50), 60, 61, 62 + below(60), 120 + below(200), 400 + below(400)];
  for (const [nth, count] of counts.entries()) {
    const spreads = drawSpreads(count, below);
    await loadSpreads(tab, spreads, nth % 2 === 0);
    const senses = await tab.texts(".heading .name");
    for (const width of [1280, 390]) {
      const strips = await lookAtStrips(tab, width);
      assert.equal(strips.length, spreads.length);
      strips.forEach((it, at) => checkStrip(it, spreads[senses[at]], `${count} at ${width} px`));
    }
    const bars = await tab.texts(".strip span");
    if (count <= 60) assert.equal(bars.length, count * spreads.length);
    await tab.reload();
  }
});
