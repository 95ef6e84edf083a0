#!/usr/bin/env node
// Prints the pattern to a PDF, as the browser's own menu would, and checks where its parts land.
import assert from "node:assert/strict";
import { assertTrueSize, assertWhole } from "./helpers/checks.mjs";
import { withTab } from "./helpers/chromium.mjs";
import { papers, printMarked } from "./helpers/pdf.mjs";

const cases = [
  { name: "the smallest balloon", design: { segments: 8, rows: 6, height_cm: 30 } },
  {
    name: "templates that are larger than the paper, and both warnings",
    design: { segments: 8, rows: 6, height_cm: 150, shape: { width: 100 }, message: { words: "HØI" } },
    warnings: 2,
  },
  {
    name: "a message that has no letters left",
    design: { segments: 8, rows: 6, height_cm: 30, message: { words: "ØØ" } },
    warnings: 1,
  },
  {
    name: "a chart and a cutting list of several pages",
    design: {
      segments: 72, rows: 24, height_cm: 150,
      layers: [{ motif: "spiral", tissues: ["cherry", "lemon", "teal", "navy"] }],
    },
  },
  {
    name: "strips, and layouts that are drawn in parts",
    design: {
      segments: 72, rows: 24, height_cm: 90, shape: { width: 0 }, message: { words: "HI" },
      cuts_strips: true, sheet: { width_cm: 122, length_cm: 150 },
    },
  },
];

function assertAllParts(printout, warnings) {
  const { paper, marks, pagesOf, counts } = printout;
  assert.deepEqual(pagesOf("warning"), Array(warnings).fill(0));
  for (const kind of ["title", "line", "chart", "layout", "ruler", "sheet"]) {
    assert(counts[kind] > 0, `the pattern has no ${kind}`);
  }

  // Each leaf begins a page.
  assert.equal(new Set(pagesOf("title")).size, counts.title, "two leaves share a page");
  for (const title of marks.filter(mark => mark.kind === "title").slice(1)) {
    assert(paper.height - title.top < 20, `a leaf begins partway down page ${title.page}`);
  }

  assertWhole(printout);
  assertTrueSize(printout);
}

// How each kind of line is drawn, which the instructions go by.
function lineStyles() {
  return [".cut", ".seam-line"].map(selector => {
    const line = document.querySelector(selector);
    const { stroke, strokeWidth, strokeDasharray } = getComputedStyle(line);
    if (stroke === "none" || parseFloat(strokeWidth) === 0) return "missing";
    return strokeDasharray === "none" ? "solid" : "dashed";
  });
}

// All that a printout draws, without its date or its tags for screen readers.
async function printedInk(tab) {
  const { data } = await tab.send("Page.printToPDF", { generateTaggedPDF: false });
  return Buffer.from(data, "base64").toString("latin1").match(/\bstream\n.*?\nendstream/gs).join("");
}

await withTab(async tab => {
  for (const { name, design, warnings = 0 } of cases) {
    for (const paper of papers) {
      console.log(`${paper.name}: ${name}`);
      await tab.open(design);
      assertAllParts(await printMarked(tab, paper), warnings);
    }
  }

  console.log("a part that's too wide for the page doesn't shrink the templates");
  await tab.open(cases[0].design);
  await tab.click("Pattern");
  await tab.until(() => document.querySelector("#steps") !== null);
  await tab.run(() => { document.querySelector("#steps").style.width = "250mm"; });
  assertAllParts(await printMarked(tab, papers[0]), 0);

  // A second Ctrl+P goes to the browser, since the page hears no keys while its question is open.
  await tab.open({ segments: 12, rows: 6, height_cm: 50, message: { words: "HI" } });
  await tab.click("Pattern");
  const pattern = await printedInk(tab);
  assert((await printedInk(tab)) === pattern, "two printouts of one pattern differ");
  await tab.click("Print");
  await tab.until(() => document.querySelector("dialog[open]") !== null);
  assert((await printedInk(tab)) === pattern, "an open question changes the printout");

  await tab.send("Emulation.setEmulatedMedia", { media: "print" });
  assert.deepEqual(await tab.run(lineStyles), ["solid", "dashed"]);
});
