#!/usr/bin/env node
// Prints Fiesta with large fonts set in the browser, and counts and measures its sheets of templates.
import assert from "node:assert/strict";
import { withTab } from "./chromium.mjs";
import { fiesta, parts } from "./examples.mjs";
import { assertTrueSize, papers, printMarked } from "./pdf.mjs";
import { spoiledWords } from "./words.mjs";

// Returns a function that gives the pages of each kind of mark.
async function checkSheets(tab, design, ticked, paper, count) {
  console.log(`${paper.name}: ${ticked.join(", ")}`);
  await tab.open(design);
  await tab.tickOnly(ticked);
  assert.deepEqual(await spoiledWords(tab, paper), []);
  const { marks, counts, pages } = await printMarked(tab, paper);
  const pagesOf = kind => marks.filter(mark => mark.kind === kind).map(mark => mark.page);
  const lastPages = Array.from({ length: count }, (_, i) => pages - count + i);
  assert.deepEqual(pagesOf("sheet"), lastPages);
  assert.deepEqual(pagesOf("ruler"), lastPages);
  assert.deepEqual(pagesOf("title").slice(-count), lastPages);
  assert.equal(pagesOf("line").length, counts.line, "a line of the cutting list is lost");
  assertTrueSize(marks);
  return pagesOf;
}

for (const size of [24, 32]) {
  await withTab(async tab => {
    for (const paper of papers) {
      await checkSheets(tab, fiesta, parts, paper, 8);
      await checkSheets(tab, fiesta, ["Templates"], paper, 8);
    }
  }, { size, minimum: 0 });
}

for (const minimum of [18, 24]) {
  await withTab(async tab => {
    for (const paper of papers) {
      const pagesOf = await checkSheets(tab, fiesta, ["Templates"], paper, 8);
      assert.deepEqual(pagesOf("sheet"), [0, 1, 2, 3, 4, 5, 6, 7]);
      assert.deepEqual(pagesOf("tiling"), [0, 1, 2, 3, 4]);
    }
  }, { size: 16, minimum });
}

await withTab(async tab => {
  const largest = { ...fiesta, segments: 72, rows: 24, height_cm: 150 };
  for (const paper of papers) await checkSheets(tab, largest, parts, paper, 18);
}, { size: 32, minimum: 24 });
