#!/usr/bin/env node
// Whatever fonts the browser has within README.md's limits, the templates print at true size, and
// no words are lost. The fonts, designs and ticks are drawn from a seed, which is the argument.
import assert from "node:assert/strict";
import { withTab } from "./chromium.mjs";
import { parts, tissues } from "./examples.mjs";
import { assertTrueSize, papers, printMarked } from "./pdf.mjs";

const pageMarginMm = 12;

let seed = Number(process.argv[2] ?? 1);
function between(least, most) {
  seed = (seed * 48271) % 2147483647;
  return least + (seed % (most - least + 1));
}

// The instructions have the longest name of a tissue beside the longest count, and the others too.
// It has both warnings about its message.
const crowded = {
  segments: 72, rows: 24, height_cm: 150, base: "magenta", cuts_strips: true,
  layers: [0, 1, 2].map(id => ({
    id, motif: "stripes", tissues: tissues.slice(6 * id, 6 * id + 6),
    span: { low: 50 * id, high: 50 * id + 40 },
  })),
  message: { words: "HØWWWWWW" },
};

// Its seams are the longest, and nothing of it fits a sheet of tissue.
const oversized = {
  segments: 8, rows: 6, height_cm: 150, shape: { width: 100 }, sheet: { width_cm: 20, length_cm: 20 },
};

function drawDesign() {
  const colors = Array.from({ length: between(1, 6) }, () => tissues[between(0, 15)]);
  return {
    segments: between(8, 72), rows: between(6, 24), height_cm: between(30, 150),
    shape: { width: between(0, 100) }, cuts_strips: between(0, 1) === 1,
    layers: [{ motif: "spiral", tissues: colors }],
    message: { words: ["", "HI", "HØWWW"][between(0, 2)] },
    sheet: { width_cm: between(20, 150), length_cm: between(20, 150) },
  };
}

// Runs in the page. Returns the words that are off the page, are cut off, or cover something.
function findSpoiledWords() {
  const drawings = [...document.querySelectorAll(".leaf :is(svg, canvas)")];
  const boxes = drawings.map(it => ({ name: "a drawing", ...it.getBoundingClientRect().toJSON() }));
  const faults = [];
  const walker = document.createTreeWalker(document.querySelector(".booklet"), NodeFilter.SHOW_TEXT);
  for (let node; (node = walker.nextNode()); ) {
    if (node.parentElement.closest("svg") || node.data.trim() === "") continue;

    // A tissue's symbol can be white, and then shows only on its own square.
    const frames = [document.documentElement];
    for (let it = node.parentElement; it !== document.body; it = it.parentElement) {
      if (it.matches(".symbol") || getComputedStyle(it).overflow !== "visible") frames.push(it);
    }

    const range = new Range();
    range.selectNode(node);
    for (const line of range.getClientRects()) {
      // A line's box is taller than its letters.
      const spare = line.height / 8;
      const { left, right } = line;
      const box = { name: `"${node.data}"`, left, right, top: line.top + spare, bottom: line.bottom - spare };
      const isInside = frame =>
        frame.left - 1 < left && right < frame.right + 1 && frame.top < box.top && box.bottom < frame.bottom;
      if (!frames.every(it => isInside(it.getBoundingClientRect()))) faults.push(`${box.name} is cut off`);
      boxes.push(box);
    }
  }

  boxes.sort((one, other) => one.top - other.top);
  boxes.forEach((box, i) => {
    for (let later = i + 1; boxes[later]?.top < box.bottom - 1; later++) {
      const shared = Math.min(box.right, boxes[later].right) - Math.max(box.left, boxes[later].left);
      if (shared > 1) faults.push(`${box.name} covers ${boxes[later].name}`);
    }
  });

  return [...new Set(faults)];
}

// A PDF doesn't say how wide its words are, so this lays the page out as it would be on the paper.
async function spoiledWords(tab, paper) {
  const width = Math.floor(((paper.width - 2 * pageMarginMm) * 96) / 25.4);
  await tab.send("Emulation.setScrollbarsHidden", { hidden: true });
  await tab.send("Emulation.setDeviceMetricsOverride", { width, height: 1000, deviceScaleFactor: 1, mobile: false });
  await tab.send("Emulation.setEmulatedMedia", { media: "print" });
  const faults = await tab.run(findSpoiledWords);
  await tab.send("Emulation.setEmulatedMedia", { media: "" });
  return faults;
}

async function checkPrintout(tab, design, ticked, paper) {
  console.log(`  ${paper.name}: ${ticked.join(", ")}: ${JSON.stringify(design)}`);
  await tab.open(design);
  await tab.tickOnly(ticked);
  assert.deepEqual(await spoiledWords(tab, paper), []);

  const { marks, counts } = await printMarked(tab, paper);
  assert(counts.sheet > 0 && marks.filter(mark => mark.kind === "sheet").length === counts.sheet);
  assertTrueSize(marks);
}

const [a4, letter] = papers;
const extremes = [{ size: 32, minimum: 24 }, { size: 9, minimum: 24 }, { size: 32, minimum: 0 }, { size: 9, minimum: 0 }];
for (const fonts of extremes) {
  console.log(fonts);
  await withTab(async tab => {
    await checkPrintout(tab, crowded, parts, a4);
    await checkPrintout(tab, oversized, parts, letter);
  }, fonts);
}

for (let round = 0; round < 3; round++) {
  const fonts = { size: between(9, 32), minimum: between(6, 24) };
  console.log(fonts);
  await withTab(async tab => {
    for (const paper of papers) {
      const ticked = parts.filter(part => part === "Templates" || between(0, 2) > 0);
      await checkPrintout(tab, drawDesign(), ticked, paper);
    }
  }, fonts);
}
