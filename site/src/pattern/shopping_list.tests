import random
import test_tabs { BrowserTab, css }
import ../helpers { cut_counts, example, in_strips, names_laid_out, open_pattern, untick_all_but }
import ../rules/design { Design }
import ../rules/grid { Panel }
import ../rules/layer { Layer }
import ../rules/shape { Shape }
import ../rules/tissue { SheetSize }

with test_tabs

fn open_both_lists(design: Design) -> BrowserTab {
  tab = open_pattern(design)
  tab.click("Make")
  tab
}

// The Make tab and the pattern have to say the same.
fn listed(tab: BrowserTab, selector: Str) -> List<Text> {
  printed = tab.texts(css(".booklet .shopping {selector}"))
  expect tab.texts(css(".drawer .shopping {selector}")) == printed
  printed
}

test "the shopping list has the size of a sheet, each tissue's sheets and their total" {
  set_time_limit(2m)
  var design = in_strips("Sweetheart")
  design.patches[Panel { row: 2, segment: 0 }] = :black
  tab = open_both_lists(design)
  expect listed(tab, "tbody tr")
    == ["● Cherry 1", "+ Magenta 2", "◇ Rose 2", "· Ivory 2", "× Black 1"]
  expect listed(tab, ".total") == ["Buy 8 sheets in all, 50 cm wide by 75 cm long."]
  expect listed(tab, ".misfits") == []
}

const tall = Design { ..example("First flight"), height_cm: 150 }

test "panels that fit no sheet are warned of, and can still be cut" {
  set_time_limit(3m)
  tab = open_both_lists(tall)
  expect listed(tab, ".misfits li").sorted()
    == ["Cherry", "Cobalt", "Ivory", "Lemon"].flat_map(name => {
      ["{name}, row C: 2 panels, 522 by 413 mm", "{name}, row D: 2 panels, 527 by 436 mm"]
    })

  expect tab.has_text(css("#cutting-total"), "Cut 48 panels")
  expect tab.texts(css(".caption")).has("Row C, cut 8")
    and tab.texts(css(".caption")).has("Row D, cut 8")
  tab.click("Print")
  expect tab.count(css("dialog[open]")) == 0

  tab.type("Sheet width", "55")
  expect listed(tab, ".misfits") == []
}

test "the warning goes up the rows, and round each from segment 1" {
  set_time_limit(2m)
  expect listed(open_both_lists(tall), ".misfits li").map(line => "{line.cut(':').0}") == [
    "Lemon, row C",
    "Cobalt, row C",
    "Ivory, row C",
    "Cherry, row C",
    "Cherry, row D",
    "Lemon, row D",
    "Cobalt, row D",
    "Ivory, row D",
  ]
}

// What the cutting list says between its total and its table.
fn under_cutting_total(tab: BrowserTab) -> List<Text> { tab.texts(css("#cutting-total + p")) }

test "a total that leaves out panels says so, and so does the cutting list by itself" {
  set_time_limit(3m)
  tab = open_both_lists(tall)
  expect listed(tab, ".total")
    == ["Buy 12 sheets, 50 cm wide by 75 cm long. That isn't enough, since 16 panels fit no sheet."]

  untick_all_but(tab, "Cutting list")
  expect under_cutting_total(tab) == ["16 panels fit no sheet of 50 by 75 cm."]
  expect cut_counts(tab).sum() == 48 + 1
  tab.click("Print")
  expect tab.count(css("dialog[open]")) == 0

  tab.type("Sheet width", "53")
  expect tab.texts(css(".total")) == ["Buy 28 sheets in all, 53 cm wide by 75 cm long."]
  expect under_cutting_total(tab) == [] and not tab.has_text(css(".booklet"), "no sheet")
}

test "so do both lists when only the cap is too large" {
  set_time_limit(3m)
  sheet = SheetSize { width_cm: 20 }
  tab = open_both_lists(Design {
    ..example("Lantern"),
    segments: 72,
    rows: 24,
    height_cm: 150,
    sheet,
  })

  expect listed(tab, ".total")
    == ["Buy 105 sheets, 20 cm wide by 75 cm long. That isn't enough, since the cap fits no sheet."]

  untick_all_but(tab, "Cutting list")
  expect under_cutting_total(tab) == ["The cap fits no sheet of 20 by 75 cm."]
}

test "when even the cap fits no sheet, there's nothing to buy" {
  set_time_limit(3m)
  sheet = SheetSize { width_cm: 20, length_cm: 20 }
  tab = open_both_lists(Design { ..tall, shape: Shape { width: 100 }, layers: [], sheet })
  expect listed(tab, ".total") == [
    "Buy 0 sheets, 20 cm wide by 20 cm long. That isn't enough, since 48 panels and the cap fit no sheet.",
  ]
  expect listed(tab, "tbody tr") == []
  misfits = listed(tab, ".misfits li")

  // An octagon is 1.848 times its radius across, and the crown's radius is 134.4 mm.
  expect misfits.size == 7 and misfits[6] == "Ivory: 1 cap, 259 by 259 mm"
  untick_all_but(tab, "Cutting list")
  expect under_cutting_total(tab) == ["48 panels and the cap fit no sheet of 20 by 20 cm."]
}

// How many panels and caps someone would have, after cutting every box in the printed layouts.
fn cut_by_layouts(tab: BrowserTab) -> (Int, Int) {
  names = names_laid_out(tab)
  (names.filter(name => name != "Cap").sum(name => rows_in(name)), names.count(it => it == "Cap"))
}

// A name is one row's letter, or two with a dash. These balloons have too few rows to skip I.
fn rows_in(name: Str) -> Int { Int(name[name.size - 1]) - Int(name[0]) + 1 }

// Small sheets and large balloons make it likely that something is too large.
fn drawn_design(seed: Int) -> Design {
  var rng = random.new(seed)
  Design {
    shape: Shape { width: rng.below(101) },
    height_cm: 150 - rng.below(100),
    segments: 8 + rng.below(9),
    rows: 6 + rng.below(3),
    layers: [Layer { motif: :spiral, tissues: [:cherry, :teal] }],
    cuts_strips: rng.below(2) == 0,
    sheet: SheetSize { width_cm: 20 + rng.below(25), length_cm: 20 + rng.below(40) },
  }
}

test "both lists tell of just what the layouts would leave someone without" {
  set_time_limit(3m)
  design = drawn_design(each(0..8))
  tab = open_both_lists(design)
  (panels, caps) = cut_by_layouts(tab)
  lacking = design.rows * design.segments - panels
  total = listed(tab, ".total").join("")
  notes = under_cutting_total(tab)
  if lacking == 0 and caps == 1 {
    expect total.contains(" in all, ") and not total.contains("enough") and notes == []
    return
  }

  expect not total.contains("in all") and total.contains("That isn't enough") and notes.size == 1
  for said in [total.cut_text("since ").1 else "", notes[0]] {
    expect (said.cut_text(" panels").0.to_int() else 0) == lacking
    expect said.contains("he cap") == (caps == 0) and said.contains(" no sheet")
  }
}
