// Finds words that would be hard to read on paper.
const pageMarginMm = 12;

// Runs in the page. Returns the words that are off the page, are cut off, or cover something.
function findSpoiledWords() {
  const drawings = [...document.querySelectorAll(".leaf :is(svg, canvas)")];
  const boxes = drawings.map(it => ({ name: "a drawing", ...it.getBoundingClientRect().toJSON() }));
  const faults = [];
  const walker = document.createTreeWalker(document.querySelector(".booklet"), NodeFilter.SHOW_TEXT);
  for (let node; (node = walker.nextNode()); ) {
    if (node.parentElement.closest("svg") || node.data.trim() === "") continue;

    // A tissue's symbol can be white, and then shows only on its own square.
    const frames = [document.documentElement];
    for (let it = node.parentElement; it !== document.body; it = it.parentElement) {
      if (it.matches(".symbol") || getComputedStyle(it).overflow !== "visible") frames.push(it);
    }

    const range = new Range();
    range.selectNode(node);
    for (const line of range.getClientRects()) {
      // A line's box is taller than its letters.
      const spare = line.height / 8;
      const { left, right } = line;
      const box = { name: `"${node.data}"`, left, right, top: line.top + spare, bottom: line.bottom - spare };
      const isInside = frame =>
        frame.left - 1 < left && right < frame.right + 1 && frame.top < box.top && box.bottom < frame.bottom;
      if (!frames.every(it => isInside(it.getBoundingClientRect()))) faults.push(`${box.name} is cut off`);
      boxes.push(box);
    }
  }

  boxes.sort((one, other) => one.top - other.top);
  boxes.forEach((box, i) => {
    for (let later = i + 1; boxes[later]?.top < box.bottom - 1; later++) {
      const shared = Math.min(box.right, boxes[later].right) - Math.max(box.left, boxes[later].left);
      if (shared > 1) faults.push(`${box.name} covers ${boxes[later].name}`);
    }
  });

  return [...new Set(faults)];
}

// A PDF doesn't say how wide its words are, so this lays the page out as it would be on the paper.
export async function spoiledWords(tab, paper) {
  const width = Math.floor(((paper.width - 2 * pageMarginMm) * 96) / 25.4);
  await tab.send("Emulation.setScrollbarsHidden", { hidden: true });
  await tab.send("Emulation.setDeviceMetricsOverride", { width, height: 1000, deviceScaleFactor: 1, mobile: false });
  await tab.send("Emulation.setEmulatedMedia", { media: "print" });
  const faults = await tab.run(findSpoiledWords);
  await tab.send("Emulation.setEmulatedMedia", { media: "" });
  return faults;
}
