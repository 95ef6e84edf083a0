// What the tests share.
import json
import test_tabs { BrowserTab, css, open_blank_tab, open_tab, role }
import ./rules/balloon { Balloon }
import ./rules/cutting { cutting_list }
import ./rules/design { Design }
import ./rules/gallery
import ./rules/grid { Panel }
import ./rules/layer { Layer }
import ./rules/layout { Shopping }
import ./rules/level { Span }
import ./rules/message { Message }
import ./rules/plan { Plan }
import ./rules/shape { Shape }
import ./rules/tissue { SheetSize, Tissue }

// The Gallery's design of that name.
pub fn example(name: Str) -> Design {
  gallery.examples.first_where(it => it.name == name)?.design else panic("there's no {name}")
}

// The same, with strips on.
pub fn in_strips(name: Str, length_cm: Int = 75) -> Design {
  Design { ..example(name), cuts_strips: true, sheet: SheetSize { length_cm } }
}

// A navy L on lemon, over a row that has two cherry panels.
pub const sampler = Design {
  shape: Shape { width: 0, mouth: 100 },
  height_cm: 50,
  segments: 8,
  rows: 6,
  base: :lemon,
  layers: [Layer { motif: :stripes, tissues: [:cherry], repeats: 2, span: Span { high: 0 } }],
  message: Message { words: "L", level: 999 },
}

// This uses every tissue, and no two neighbors are alike.
pub fn patchwork_tissue(row: Int, segment: Int) -> Tissue {
  Tissue.all[(5 * row + segment) % Tissue.all.size]
}

pub fn patchwork() -> Design {
  var design = Design { ..sampler, segments: 26 }
  for row in 0..design.rows {
    for segment in 0..design.segments {
      design.patches[Panel { row, segment }] = patchwork_tissue(row, segment)
    }
  }

  design
}

pub fn plan_of(design: Design) -> Plan { Plan(Balloon(design), design.cuts_strips, design.sheet) }

pub fn shopping_for(design: Design) -> Shopping {
  Shopping(cutting_list(plan_of(design)), design.sheet)
}

// Opens the page on a saved design. It gets few frames, since each paints the whole balloon.
pub fn open_room(design: Design = gallery.fiesta) -> BrowserTab {
  tab = open_blank_tab()
  tab.store(:local, "design", json.encode(design))
  tab.visit("/")
  tab.set_frame_rate(4)
  tab
}

pub fn open_colors(design: Design = gallery.fiesta) -> BrowserTab {
  tab = open_room(design: design)
  tab.click("Colors")
  tab
}

pub fn open_pattern(design: Design) -> BrowserTab {
  tab = open_room(design: design)
  tab.click("Pattern")
  tab
}

pub fn open_printout(design: Design) -> BrowserTab {
  tab = open_room(design: design)
  tab.set_printing(true)
  tab
}

pub fn saved_design(tab: BrowserTab) -> Design {
  json.decode<Design>(tab.stored(:local, "design") else panic("nothing is saved"))
}

pub fn address_of(design: Design) -> Text { "/#balloon={design.to_code()}" }

pub fn copy_link(tab: BrowserTab) -> Text {
  tab.click("Copy link")
  tab.copied() else panic("no link was copied")
}

// Presses Copy link, and returns what a tab has to visit to follow it.
pub fn copy_address(tab: BrowserTab) -> Text { "/#{copy_link(tab).cut('#').1 else ""}" }

// The address of a balloon that has 20 segments, as a friend would send it.
pub fn shared_address() -> Text {
  tab = open_tab("/", browser: "friend")
  tab.type("Segments", "20")
  address = copy_address(tab)
  tab.close()
  address
}

// All the words of the question that's open: its title, its detail and its buttons.
pub fn question(tab: BrowserTab) -> Text { tab.texts(css("dialog")).join("") }

pub const all_parts: List<Text> = [
  "Instructions", "Assembly chart", "Cutting list", "Shopping list", "Templates",
]

pub fn untick_all_but(tab: BrowserTab, kept: Str) {
  for label in all_parts {
    if label != kept { tab.click(role(:checkbox, label)) }
  }
}

// The numbers in the cutting list's Cut column.
pub fn cut_counts(tab: BrowserTab) -> List<Int> {
  tab.texts(css(".cutting tbody td:nth-child(3)")).filter_map(count => count.to_int())
}

// The name of each box in the printed layouts, as many times as its caption says to stack.
pub fn names_laid_out(tab: BrowserTab) -> List<Text> {
  var names = List<Text>()
  for i, caption in tab.texts(css(".layout figcaption")) {
    stacked = caption.cut_text("Stack ").1 else "1"
    sheets = stacked.cut('.').0.to_int() else panic("{caption} has no count")
    on_each = tab.texts(css(".layout:nth-of-type({i + 1}) text"))
    for _ in 0..sheets { names.extend(on_each) }
  }

  names
}

pub fn without_spaces(texts: [Text]) -> List<Text> { texts.map(text => text.replace(" ", "")) }

pub fn millimeters(pixels: F64) -> F64 { pixels * 25.4 / 96.0 }
