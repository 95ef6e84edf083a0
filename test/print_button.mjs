#!/usr/bin/env node
// Print reaches the browser once, with the whole pattern drawn, unless the person says not to.
import assert from "node:assert/strict";
import { withTab } from "./helpers/chromium.mjs";

// Stands in for the printer, and notes what the page shows at each call.
function recordPrintouts() {
  window.printouts = [];
  window.print = () => printouts.push({
    squares: document.querySelectorAll(".chart-row rect").length,
    templates: new Set([...document.querySelectorAll(".caption")].map(it => it.textContent)).size,
    hasWarning: document.querySelector("#too-wide, #left-out") !== null,
    hasDialog: document.querySelector("dialog[open]") !== null,
  });
}

async function expectOnePrintout(tab, { rows, segments }, { hasWarning }) {
  await tab.until(() => printouts.length > 0);
  assert.deepEqual(await tab.run(() => printouts), [
    { squares: rows * segments, templates: rows + 1, hasWarning, hasDialog: false },
  ]);
}

await withTab(async tab => {
  // These have every number of rows, and go from the smallest balloon to the largest.
  for (let rows = 6; rows <= 24; rows++) {
    const between = (least, most) => Math.round(least + ((most - least) * (rows - 6)) / 18);
    const message = { words: rows % 2 === 0 ? "" : "!" };
    const design = { rows, segments: between(8, 72), height_cm: between(30, 150), message };
    console.log(JSON.stringify(design));
    await tab.open(design);
    await tab.run(recordPrintouts);
    await tab.click("Print");
    await expectOnePrintout(tab, design, { hasWarning: false });
  }

  // Rows C and D of this fit no sheet of tissue, which Print doesn't ask about.
  const tall = { rows: 6, segments: 8, height_cm: 150 };
  await tab.open(tall);
  await tab.run(recordPrintouts);
  await tab.click("Print");
  await expectOnePrintout(tab, tall, { hasWarning: false });
  assert.equal(await tab.run(() => document.querySelectorAll(".booklet .misfits li").length), 2);

  // These are too wide, lose a character, do both, and lose every character.
  for (const words of ["HI", "HØ", "HØI", "ØØ"]) {
    const design = { rows: 6, segments: 12, message: { words } };
    console.log(JSON.stringify(design));
    await tab.open(design);
    await tab.run(recordPrintouts);
    await tab.click("Print");
    await tab.click("Fix the message");
    await tab.until(() => document.activeElement.id === "words" && !document.querySelector("dialog"));
    assert.deepEqual(await tab.run(() => printouts), []);
    await tab.click("Print");
    await tab.click("Print anyway");
    await expectOnePrintout(tab, design, { hasWarning: true });
  }
});
