#!/usr/bin/env node
// With forced colors, light and dark, the controls show their tissues, their words and what's
// chosen. This reads the screen's pixels, since a style doesn't say what the browser paints.
import assert from "node:assert/strict";
import { withTab } from "./helpers/chromium.mjs";
import { fiesta, tissues } from "./helpers/examples.mjs";

const colors = {
  cherry: "#d92b3a", coral: "#f4664f", orange: "#f7931e", lemon: "#ffd530",
  lime: "#9ccc3c", forest: "#1d7f4c", teal: "#14a5a3", sky: "#7cc8f0",
  cobalt: "#2063cf", navy: "#1c2a5e", violet: "#7445b8", magenta: "#cf2f8a",
  rose: "#f9b1c5", ivory: "#fff7e4", silver: "#b4b9c2", black: "#222126",
};

const leastContrast = 4.5;

// Runs in the page. For each element, this gives the color that most of it has, and how far its
// words stand out from what's behind them.
async function readPixels({ picture, selector }) {
  const bytes = Uint8Array.from(atob(picture), it => it.charCodeAt(0));
  const bitmap = await createImageBitmap(new Blob([bytes]));
  const pen = new OffscreenCanvas(bitmap.width, bitmap.height).getContext("2d", { willReadFrequently: true });
  pen.drawImage(bitmap, 0, 0);

  // The red, green and blue of each color in the box, with the commonest first.
  const colorsIn = ({ x, y, width, height }) => {
    const { data } = pen.getImageData(...[x, y, width, height].map(it => it * devicePixelRatio));
    const counts = new Map();
    for (const pixel of new Uint32Array(data.buffer)) counts.set(pixel, (counts.get(pixel) ?? 0) + 1);
    return [...counts].sort((a, b) => b[1] - a[1]).map(([pixel]) => [0, 8, 16].map(at => (pixel >> at) & 255));
  };
  const hex = parts => `#${parts.map(part => Number(part).toString(16).padStart(2, "0")).join("")}`;
  const linear = part => (part < 11 ? part / 3294.6 : ((part / 255 + 0.055) / 1.055) ** 2.4);
  const contrastOf = node => {
    const range = new Range();
    range.selectNode(node);
    const lights = colorsIn(range.getClientRects()[0])
      .map(([red, green, blue]) => 0.2126 * linear(red) + 0.7152 * linear(green) + 0.0722 * linear(blue) + 0.05);
    return Math.max(...lights) / Math.min(...lights);
  };

  const hasRoom = element => element.offsetWidth > 0 && element.offsetHeight > 0;
  return [...document.querySelectorAll(selector)].filter(it => it.checkVisibility() && hasRoom(it)).map(element => {
    const words = [...element.childNodes].filter(it => it instanceof Text && it.data.trim() !== "");
    return {
      text: element.textContent.trim(),
      color: hex(colorsIn(element.getBoundingClientRect())[0]),
      givenColor: hex(element.style.backgroundColor.match(/\d+/g) ?? []),
      isChosen: element.ariaPressed === "true",
      contrast: Math.min(21, ...words.map(contrastOf)),
    };
  });
}

// Runs in the page.
const anyShows = selector => [...document.querySelectorAll(selector)].some(it => it.checkVisibility());

async function look(tab, selector) {
  await tab.until(anyShows, selector);
  await tab.until(() => document.getAnimations().length === 0);
  const { data: picture } = await tab.send("Page.captureScreenshot", { optimizeForSpeed: true });
  return tab.run(readPixels, { picture, selector });
}

async function assertSwatches(tab, selector, expected) {
  const seen = (await look(tab, selector)).map(it => it.color);
  assert.deepEqual(seen, expected.map(tissue => colors[tissue]), selector);
}

// Returns the words.
async function assertReadable(tab, selector) {
  const seen = await look(tab, selector);
  for (const { text, contrast } of seen) assert(contrast > leastContrast, `"${text}" can't be read`);
  return seen.map(it => it.text);
}

const press = (tab, selector) => tab.run(it => document.querySelector(it).click(), selector);

async function checkFiesta(tab) {
  await tab.open(fiesta);
  await tab.click("Colors");
  await assertSwatches(tab, "[aria-label^='Base tissue:'] .swatch", ["navy"]);
  await assertSwatches(tab, "[aria-label^='Tissue '] .swatch", fiesta.layers[0].tissues);
  await assertSwatches(tab, ".layer .swatch", fiesta.layers[0].tissues);
  assert.deepEqual(await assertReadable(tab, ".layer > :first-child"), ["Spiral"]);

  await press(tab, "[aria-label^='Base tissue:']");
  await assertSwatches(tab, ".tissue-box .swatch", tissues);
  const names = await assertReadable(tab, ".tissue-box button");
  assert.deepEqual(names.map(name => name.toLowerCase()), tissues);
  const buttons = await look(tab, ".tissue-box button");
  assert.deepEqual(buttons.filter(it => it.color !== buttons[0].color).map(it => it.text), ["Navy"]);

  await tab.click("Message");
  await assertSwatches(tab, "[aria-label^='Letters:'] .swatch", ["ivory"]);
  await assertSwatches(tab, "[aria-label^='Banner:'] .swatch", ["navy"]);
}

// This looks at all that's in `area`, so it covers controls that are added later.
async function checkArea(tab, area) {
  await assertReadable(tab, `${area} :not(.symbol, .sr-only)`);
  const painted = `${area} [style*=background-color]`;
  if (await tab.run(anyShows, painted)) {
    for (const { color, givenColor } of await look(tab, painted)) assert.equal(color, givenColor, `a swatch in ${area}`);
  }

  const chosen = `${area} [aria-pressed=true]`;
  if (!(await tab.run(anyShows, chosen))) return;

  // The pointer can change a button's colors, so each is looked at with and without it.
  const middle = await tab.run(it => {
    const { x, y, width, height } = document.querySelector(it).getBoundingClientRect();
    return { x: x + width / 2, y: y + height / 2 };
  }, chosen);
  for (const place of [middle, { x: 0, y: 0 }]) {
    await tab.send("Input.dispatchMouseEvent", { type: "mouseMoved", ...place });
    await assertReadable(tab, `${chosen}, ${chosen} *`);
    const buttons = await look(tab, `${area} [aria-pressed]`);
    const mark = buttons.find(it => it.isChosen).color;
    assert(buttons.every(it => it.isChosen === (it.color === mark)), `the choice in ${area} isn't marked`);
  }
}

async function checkEveryControl(tab) {
  const layers = [0, 1, 2].map(id => ({
    id, motif: "stripes", tissues: tissues.slice(6 * id, 6 * id + 6), span: { low: 300 * id, high: 300 * id + 200 },
  }));
  await tab.open({ segments: 24, rows: 12, layers, message: { banner: "navy" } });
  for (const drawerTab of ["Shape", "Colors", "Message", "Make"]) {
    await tab.click(drawerTab);
    await checkArea(tab, ".drawer");
  }

  await press(tab, "[aria-label='Paint panels']");
  await checkArea(tab, ".tools");
  await press(tab, "[aria-label^='Brush:']");
  await checkArea(tab, ".tissue-box");

  await tab.click("Gallery");
  await press(tab, "[aria-label=Lantern]");
  await tab.click("Open it");
  await tab.until(() => document.querySelector("[aria-label=Lantern]").ariaPressed === "true");
  await checkArea(tab, ".drawer");
}

await withTab(async tab => {
  // The window is tall enough for every control, and fine enough for thin strokes.
  await tab.send("Emulation.setDeviceMetricsOverride", { width: 860, height: 1100, deviceScaleFactor: 2, mobile: false });
  for (const scheme of ["light", "dark"]) {
    console.log(scheme);
    const features = [{ name: "forced-colors", value: "active" }, { name: "prefers-color-scheme", value: scheme }];
    await tab.send("Emulation.setEmulatedMedia", { features });
    await checkEveryControl(tab);
    await checkFiesta(tab);
  }
});
