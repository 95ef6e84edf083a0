#!/usr/bin/env node
// A printout has just the ticked parts, and each has the pages that it has in the whole pattern.
import assert from "node:assert/strict";
import { assertTrueSize, assertWhole } from "./helpers/checks.mjs";
import { withTab } from "./helpers/chromium.mjs";
import { fiesta, lantern, parts, spiral } from "./helpers/examples.mjs";
import { papers, printMarked, printPdf, readInk } from "./helpers/pdf.mjs";

const [a4] = papers;

async function printOnly(tab, labels, paper = a4) {
  await tab.tickOnly(labels);
  return readInk(await printPdf(tab, paper));
}

function assertSamePages(actual, expected, what) {
  assert.equal(actual.length, expected.length, `${what}: the number of pages differs`);
  actual.forEach((page, i) => assert(page === expected[i], `${what}: page ${i} differs`));
}

// Returns each part's pages when it's printed alone, which must add up to the whole pattern.
async function printEachPart(tab, paper) {
  const whole = await printOnly(tab, parts, paper);
  const alone = [];
  for (const part of parts) alone.push(await printOnly(tab, [part], paper));
  assertSamePages(alone.flat(), whole, `the parts, one by one on ${paper.name}`);
  return alone;
}

async function checkFiesta(tab) {
  await tab.open(fiesta);
  const whole = await printOnly(tab, parts);
  assert.equal(whole.length, 18);
  assertSamePages(await printOnly(tab, parts.slice(0, 4)), whole.slice(0, 10), "no templates");
  assertSamePages(await printOnly(tab, parts), whole, "all five again");
  assertSamePages(await printOnly(tab, ["Shopping list"]), whole.slice(7, 10), "the shopping list");

  await tab.run(() => {
    window.printouts = [];
    window.print = () => printouts.push([...document.querySelectorAll(".leaf h2")].map(it => it.textContent));
  });
  await tab.click("Print");
  await tab.until(() => printouts.length > 0);
  assert.deepEqual(await tab.run(() => printouts), [["Shopping list"]]);
}

async function checkFiestaTemplates(tab, paper) {
  await tab.open(fiesta);
  const templates = (await printEachPart(tab, paper))[4];
  const titles = await tab.run(() => [...document.querySelectorAll(".leaf h2")].map(it => it.textContent));
  assert.deepEqual(titles, templates.map((_, i) => `Templates, ${i + 1} of 8`));

  await tab.click("Aloft");
  await tab.until(() => document.querySelector("#stage") !== null);
  assertSamePages(readInk(await printPdf(tab, paper)), templates, "from Aloft");
  const printout = await printMarked(tab, paper);
  assert.deepEqual(printout.pagesOf("ruler"), [0, 1, 2, 3, 4, 5, 6, 7]);
  assertTrueSize(printout);
}

async function checkLantern(tab) {
  await tab.open(lantern);
  const alone = await printEachPart(tab, a4);
  assert.deepEqual([alone[1].length, alone[2].length], [1, 1]);
  for (let choice = 1; choice < 32; choice++) {
    const isChosen = (_, i) => (choice >> i) & 1;
    const labels = parts.filter(isChosen);
    assertSamePages(await printOnly(tab, labels), alone.filter(isChosen).flat(), labels.join(", "));
  }
}

// This has both warnings, the tallest chart, and templates that are larger than the paper.
async function checkWarnings(tab, part, paper) {
  const design = { segments: 8, rows: 24, height_cm: 100, layers: [spiral], message: { words: "HØI" } };
  await tab.open(design);
  await printOnly(tab, [part], paper);
  const printout = await printMarked(tab, paper);
  const { pagesOf } = printout;
  assert.deepEqual(pagesOf("warning"), [0, 0]);
  assert.equal(pagesOf("title")[0], part === "Templates" ? 1 : 0);
  if (part === "Templates") assert.deepEqual(pagesOf("sheet"), pagesOf("title"));
  assertWhole(printout);
  assertTrueSize(printout);
}

await withTab(async tab => {
  await checkFiesta(tab);
  await checkLantern(tab);
  for (const paper of papers) {
    await checkFiestaTemplates(tab, paper);
    for (const part of parts) {
      console.log(`${paper.name}: warnings, with only ${part}`);
      await checkWarnings(tab, part, paper);
    }
  }
});
