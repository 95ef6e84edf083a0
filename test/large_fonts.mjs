#!/usr/bin/env node
// Prints Fiesta with large fonts set in the browser, and counts and measures its pages of templates.
import assert from "node:assert/strict";
import { checkPrintout } from "./helpers/checks.mjs";
import { withTab } from "./helpers/chromium.mjs";
import { fiesta, parts } from "./helpers/examples.mjs";
import { papers } from "./helpers/pdf.mjs";

for (const size of [24, 32]) {
  await withTab(async tab => {
    for (const paper of papers) {
      for (const ticked of [parts, ["Templates"]]) {
        const { counts } = await checkPrintout(tab, fiesta, ticked, paper);
        assert.equal(counts.sheet, 8);
      }
    }
  }, { size, minimum: 0 });
}

for (const minimum of [18, 24]) {
  await withTab(async tab => {
    for (const paper of papers) {
      const { pagesOf } = await checkPrintout(tab, fiesta, ["Templates"], paper);
      assert.deepEqual(pagesOf("sheet"), [0, 1, 2, 3, 4, 5, 6, 7]);
      assert.deepEqual(pagesOf("tiling"), [0, 1, 2, 3, 4]);
    }
  }, { size: 16, minimum });
}

await withTab(async tab => {
  const largest = { ...fiesta, segments: 72, rows: 24, height_cm: 150 };
  for (const paper of papers) {
    const { counts } = await checkPrintout(tab, largest, parts, paper);
    assert.equal(counts.sheet, 18);
  }
}, { size: 32, minimum: 24 });
