#!/usr/bin/env node
// With forced colors, light and dark, the controls show their tissues, their words and what's
// chosen. This reads the screen's pixels, since a style doesn't say what the browser paints.
import assert from "node:assert/strict";
import { withTab } from "./chromium.mjs";
import { fiesta, tissues } from "./examples.mjs";

const colors = {
  cherry: "#d92b3a", coral: "#f4664f", orange: "#f7931e", lemon: "#ffd530",
  lime: "#9ccc3c", forest: "#1d7f4c", teal: "#14a5a3", sky: "#7cc8f0",
  cobalt: "#2063cf", navy: "#1c2a5e", violet: "#7445b8", magenta: "#cf2f8a",
  rose: "#f9b1c5", ivory: "#fff7e4", silver: "#b4b9c2", black: "#222126",
};

const leastContrast = 4.5;

// Runs in the page. For each element, this gives the color that most of it has, and how far its
// words stand out from what's behind them.
async function readPixels({ picture, selector }) {
  const bytes = Uint8Array.from(atob(picture), it => it.charCodeAt(0));
  const bitmap = await createImageBitmap(new Blob([bytes]));
  const pen = new OffscreenCanvas(bitmap.width, bitmap.height).getContext("2d", { willReadFrequently: true });
  pen.drawImage(bitmap, 0, 0);
  const pixelsIn = ({ x, y, width, height }) => {
    const { data } = pen.getImageData(...[x, y, width, height].map(it => it * devicePixelRatio));
    return Array.from({ length: data.length / 4 }, (_, i) => [...data.slice(4 * i, 4 * i + 3)]);
  };
  const commonest = pixels => {
    const groups = Map.groupBy(pixels, it => `#${it.map(part => part.toString(16).padStart(2, "0")).join("")}`);
    return [...groups].reduce((best, it) => (it[1].length > best[1].length ? it : best))[0];
  };
  const linear = part => (part < 11 ? part / 3294.6 : ((part / 255 + 0.055) / 1.055) ** 2.4);
  const contrastOf = node => {
    const range = new Range();
    range.selectNode(node);
    const lights = pixelsIn(range.getClientRects()[0])
      .map(([red, green, blue]) => 0.2126 * linear(red) + 0.7152 * linear(green) + 0.0722 * linear(blue) + 0.05);
    return lights.reduce((a, b) => Math.max(a, b)) / lights.reduce((a, b) => Math.min(a, b));
  };

  return [...document.querySelectorAll(selector)].filter(it => it.checkVisibility()).map(element => {
    const words = [...element.childNodes].filter(it => it instanceof Text && it.data.trim() !== "");
    return {
      text: element.textContent.trim(),
      color: commonest(pixelsIn(element.getBoundingClientRect())),
      contrast: Math.min(21, ...words.map(contrastOf)),
    };
  });
}

async function look(tab, selector) {
  await tab.until(it => [...document.querySelectorAll(it)].some(found => found.checkVisibility()), selector);
  await tab.until(() => document.getAnimations().length === 0);
  const { data: picture } = await tab.send("Page.captureScreenshot");
  return tab.run(readPixels, { picture, selector });
}

async function assertSwatches(tab, selector, expected) {
  const seen = (await look(tab, selector)).map(it => it.color);
  assert.deepEqual(seen, expected.map(tissue => colors[tissue]), selector);
}

// Returns the words.
async function assertReadable(tab, selector) {
  const seen = await look(tab, selector);
  for (const { text, contrast } of seen) assert(contrast > leastContrast, `"${text}" can't be read`);
  return seen.map(it => it.text);
}

const press = (tab, selector) => tab.run(it => document.querySelector(it).click(), selector);

async function checkFiesta(tab) {
  await tab.open(fiesta);
  await tab.click("Colors");
  await assertSwatches(tab, "[aria-label^='Base tissue:'] .swatch", ["navy"]);
  await assertSwatches(tab, "[aria-label^='Tissue '] .swatch", fiesta.layers[0].tissues);
  await assertSwatches(tab, ".layer .swatch", fiesta.layers[0].tissues);
  assert.deepEqual(await assertReadable(tab, ".layer > :first-child"), ["Spiral"]);

  await press(tab, "[aria-label^='Base tissue:']");
  await assertSwatches(tab, ".tissue-box .swatch", tissues);
  const names = await assertReadable(tab, ".tissue-box button");
  assert.deepEqual(names.map(name => name.toLowerCase()), tissues);
  const buttons = await look(tab, ".tissue-box button");
  assert.deepEqual(buttons.filter(it => it.color !== buttons[0].color).map(it => it.text), ["Navy"]);

  await tab.click("Message");
  await assertSwatches(tab, "[aria-label^='Letters:'] .swatch", ["ivory"]);
  await assertSwatches(tab, "[aria-label^='Banner:'] .swatch", ["navy"]);
}

await withTab(async tab => {
  // The window is tall enough for every control, and fine enough for thin strokes.
  await tab.send("Emulation.setDeviceMetricsOverride", { width: 900, height: 1300, deviceScaleFactor: 2, mobile: false });
  for (const scheme of ["light", "dark"]) {
    console.log(scheme);
    const features = [{ name: "forced-colors", value: "active" }, { name: "prefers-color-scheme", value: scheme }];
    await tab.send("Emulation.setEmulatedMedia", { features });
    await checkFiesta(tab);
  }
});
