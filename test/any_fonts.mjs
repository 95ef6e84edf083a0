#!/usr/bin/env node
// Whatever fonts the browser has within README.md's limits, the templates print at true size, no
// words are lost, and each drawing is on one page with its heading. The fonts, designs and ticks are
// drawn from a seed, which is the argument.
import { checkPrintout } from "./helpers/checks.mjs";
import { withTab } from "./helpers/chromium.mjs";
import { parts, tissues } from "./helpers/examples.mjs";
import { papers } from "./helpers/pdf.mjs";

let seed = Number(process.argv[2] ?? 1);
function between(least, most) {
  seed = (seed * 48271) % 2147483647;
  return least + (seed % (most - least + 1));
}

// The instructions have the longest name of a tissue beside the longest count, and the others too.
// It has both warnings about its message.
const crowded = {
  segments: 72, rows: 24, height_cm: 150, base: "magenta", cuts_strips: true,
  layers: [0, 1, 2].map(id => ({
    id, motif: "stripes", tissues: tissues.slice(6 * id, 6 * id + 6),
    span: { low: 50 * id, high: 50 * id + 40 },
  })),
  message: { words: "HØWWWWWW" },
};

// Its seams are the longest, and nothing of it fits a sheet of tissue.
const oversized = {
  segments: 8, rows: 6, height_cm: 150, shape: { width: 100 }, sheet: { width_cm: 20, length_cm: 20 },
};

// Its layouts are narrow and nearly as tall as a page.
const slender = {
  segments: 72, rows: 24, height_cm: 40, shape: { width: 0 }, base: "magenta", cuts_strips: true,
  message: { words: "HI" }, sheet: { width_cm: 20, length_cm: 129 },
};

function drawDesign() {
  const colors = Array.from({ length: between(1, 6) }, () => tissues[between(0, 15)]);
  return {
    segments: between(8, 72), rows: between(6, 24), height_cm: between(30, 150),
    shape: { width: between(0, 100) }, cuts_strips: between(0, 1) === 1,
    layers: [{ motif: "spiral", tissues: colors }],
    message: { words: ["", "HI", "HØWWW"][between(0, 2)] },
    sheet: { width_cm: between(20, 150), length_cm: between(20, 150) },
  };
}

const [a4, letter] = papers;
const extremes = [{ size: 32, minimum: 24 }, { size: 9, minimum: 24 }, { size: 32, minimum: 0 }, { size: 9, minimum: 0 }];
for (const fonts of extremes) {
  console.log(fonts);
  await withTab(async tab => {
    await checkPrintout(tab, crowded, parts, a4);
    await checkPrintout(tab, oversized, parts, letter);
    await checkPrintout(tab, slender, ["Shopping list", "Templates"], letter);
  }, fonts);
}

for (let round = 0; round < 3; round++) {
  const fonts = { size: between(9, 32), minimum: between(6, 24) };
  console.log(fonts);
  await withTab(async tab => {
    for (const paper of papers) {
      const ticked = parts.filter(part => part === "Templates" || between(0, 2) > 0);
      await checkPrintout(tab, drawDesign(), ticked, paper);
    }
  }, fonts);
}
