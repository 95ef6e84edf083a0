// Prints to a PDF, as the browser's own menu would, and reads it back.
import assert from "node:assert/strict";
import { inflateSync } from "node:zlib";

const mmPerInch = 25.4;
export const papers = [
  { name: "A4", width: 210, height: 297 },
  { name: "US Letter", width: 215.9, height: 279.4 },
];

export async function printPdf(tab, paper) {
  const size = { paperWidth: paper.width / mmPerInch, paperHeight: paper.height / mmPerInch };
  const { data } = await tab.send("Page.printToPDF", size);
  return Buffer.from(data, "base64").toString("latin1");
}

// Returns the printout's marks, and how many of each kind the page had, in `counts`.
// The marks stay on the page, so it has to be opened again before it's next printed.
export async function printMarked(tab, paper) {
  // The page's own listener comes first, and has to have drawn the pattern by now.
  await tab.run(`() => addEventListener("beforeprint", () => window.counts = (${addMarks})())`);
  const pdf = await printPdf(tab, paper);
  const marks = readMarks(pdf);
  const pagesOf = kind => marks.filter(mark => mark.kind === kind).map(mark => mark.page);
  return { paper, marks, pagesOf, counts: await tab.run(() => counts), pageCount: readPages(pdf).length };
}

// A PDF says in plain text where each of its links is. So this puts links on the parts that matter,
// in ways that don't move them, and returns how many there are of each kind.
function addMarks() {
  const address = name => `https://mark.invalid/${name}`;
  const markText = (element, name) => {
    const link = Object.assign(document.createElement("a"), { href: address(name) });
    link.style.all = "unset";

    // Only its first letter is linked, since a text that wraps gets a box for each line.
    link.append(element.textContent[0]);
    element.replaceChildren(link, element.textContent.slice(1));
  };
  const svgElement = (tag, attributes) => {
    const element = document.createElementNS("http://www.w3.org/2000/svg", tag);
    for (const [name, value] of Object.entries(attributes)) element.setAttribute(name, value);
    return element;
  };
  const markDrawing = (svg, name) => {
    const { x, y, width, height } = svg.viewBox.baseVal;
    const link = svgElement("a", { href: address(name) });
    link.append(svgElement("rect", { x, y, width, height, "fill-opacity": 0 }));
    svg.append(link);
  };
  const kinds = [
    ["warning", "#too-wide b, #left-out b", markText],
    ["title", ".leaf h2", markText],
    ["tiling", ".tiling", markText],
    ["line", ".cutting tbody td:nth-child(2)", markText],
    ["chart", ".leaf figure:not(.layout) svg", markDrawing],
    ["chartCaption", ".leaf figure:not(.layout) figcaption", markText],
    ["layoutCaption", ".layout figcaption .symbol", markText],
    ["layout", ".layout svg", markDrawing],
    ["ruler", ".ruler svg", markDrawing],
    ["sheet", "svg.sheet", markDrawing],
  ];

  return Object.fromEntries(kinds.map(([kind, selector, mark]) => {
    const elements = document.querySelectorAll(selector);
    elements.forEach(element => mark(element, kind));
    return [kind, elements.length];
  }));
}

// Returns each page's links, and the stream that draws it.
function readPages(pdf) {
  const objects = new Map([...pdf.matchAll(/^(\d+) 0 obj(.*?)^endobj/gms)].map(it => [it[1], it[2]]));
  const listed = (object, key) => {
    const list = object.match(new RegExp(`/${key} \\[(.*?)\\]`, "s"))?.[1] ?? "";
    return [...list.matchAll(/(\d+) 0 R/g)].map(it => objects.get(it[1]));
  };
  const pagesOf = node => (node.includes("/Kids") ? listed(node, "Kids").flatMap(pagesOf) : [node]);
  return pagesOf(objects.get(pdf.match(/\/Pages (\d+) 0 R/)[1])).map(page => ({
    links: listed(page, "Annots"),
    contents: objects.get(page.match(/\/Contents (\d+) 0 R/)[1]),
  }));
}

// Returns each mark's kind, its page from 0, and its box in millimeters. A mark that's split over
// two pages comes twice.
function readMarks(pdf) {
  return readPages(pdf).flatMap(({ links }, page) => links.map(link => {
    const corners = link.match(/\/Rect \[(.*?)\]/)[1].split(" ");
    const [left, bottom, right, top] = corners.map(points => (points * mmPerInch) / 72);
    return { kind: link.match(/mark\.invalid\/(\w+)/)?.[1], page, left, bottom, right, top };
  }));
}

// Returns a text for each page, which has its letters, their sizes, and the scale of all that's
// drawn. Positions are left out, since a PDF measures them from the top of the first page.
export function readInk(pdf) {
  return readPages(pdf).map(({ contents }) => {
    const packed = Buffer.from(contents.match(/stream\n(.*)\nendstream/s)[1], "latin1");
    const drawing = inflateSync(packed).toString("latin1");
    assert(drawing.includes(" Tj"), "a page is blank");
    return drawing.match(/<\w+> Tj|\S+ Tf|^(\S+ ){4}(?=\S+ \S+ cm$)/gm).join("\n");
  });
}
