#!/usr/bin/env node
// Prints Fiesta with large fonts set in the browser, and counts and measures its sheets of templates.
import assert from "node:assert/strict";
import { withTab } from "./chromium.mjs";
import { fiesta, parts } from "./examples.mjs";
import { assertTrueSize, papers, printMarked } from "./pdf.mjs";

async function checkSheets(tab, design, ticked, paper, count) {
  console.log(`${paper.name}: ${ticked.join(", ")}`);
  await tab.open(design);
  await tab.tickOnly(ticked);
  const { marks } = await printMarked(tab, paper);
  const pagesOf = kind => marks.filter(mark => mark.kind === kind).map(mark => mark.page);
  assert.equal(pagesOf("sheet").length, count);
  assert.deepEqual(pagesOf("ruler"), pagesOf("sheet"));
  assertTrueSize(marks);
}

for (const size of [24, 32]) {
  await withTab(async tab => {
    for (const paper of papers) {
      await checkSheets(tab, fiesta, parts, paper, 8);
      await checkSheets(tab, fiesta, ["Templates"], paper, 8);
    }
  }, { size, minimum: 0 });
}
