// What has to be true of any printout.
import assert from "node:assert/strict";
import { printMarked } from "./pdf.mjs";
import { spoiledWords } from "./words.mjs";

function assertLength(actual, expected) {
  assert(Math.abs(actual - expected) < 0.2, `${expected} mm is printed as ${actual}`);
}

// A browser shrinks the whole printout if any part of it is too wide.
export function assertTrueSize({ marks }) {
  for (const { kind, left, bottom, right, top } of marks) {
    if (kind === "ruler") assertLength(right - left, 50);
    if (kind === "sheet") {
      assertLength(right - left, 180);
      assertLength(top - bottom, 222);
    }
  }
}

// Nothing is lost, split over two pages or parted from the words that say what it is.
export function assertWhole({ paper, marks, pagesOf, counts, pageCount }) {
  for (const [kind, count] of Object.entries(counts)) {
    assert.equal(pagesOf(kind).length, count, `a ${kind} is lost, or split over two pages`);
  }

  assert.deepEqual(pagesOf("chartCaption"), pagesOf("chart"));
  assert.deepEqual(pagesOf("layoutCaption"), pagesOf("layout"));

  // The templates come last, each page with its title and ruler.
  const lastPages = Array.from({ length: counts.sheet }, (_, i) => pageCount - counts.sheet + i);
  assert.deepEqual(pagesOf("sheet"), lastPages, "a page of templates runs onto another");
  assert.deepEqual(pagesOf("title").slice(counts.title - counts.sheet), lastPages);
  assert.deepEqual(pagesOf("ruler"), lastPages);
  assert(pagesOf("tiling").every(page => lastPages.includes(page)));

  // A printer can't reach the paper's very edge.
  for (const { kind, page, left, bottom, right, top } of marks) {
    const margin = Math.min(left, bottom, paper.width - right, paper.height - top);
    assert(margin > 10, `a ${kind} is ${margin} mm from the edge of page ${page}`);
  }
}

// Prints these parts of a design, which must include the templates, and makes every check above and
// that of the words. Returns the printout.
export async function checkPrintout(tab, design, ticked, paper) {
  console.log(`  ${paper.name}: ${ticked.join(", ")}: ${JSON.stringify(design)}`);
  await tab.open(design);
  await tab.tickOnly(ticked);
  assert.deepEqual(await spoiledWords(tab, paper), []);

  const printout = await printMarked(tab, paper);
  assert(printout.counts.sheet > 0);
  assertWhole(printout);
  assertTrueSize(printout);
  return printout;
}
