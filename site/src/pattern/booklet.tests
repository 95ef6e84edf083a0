// What the pattern's parts have to agree on, and the warnings that head it.
import test_tabs { BrowserTab, css }
import ../helpers {
  all_parts, cut_counts, example, open_pattern, sampler, untick_all_but, without_spaces,
}
import ../rules/design { Design }
import ../rules/grid { Panel }
import ../rules/message { Message }
import ../rules/tissue { Tissue }

with test_tabs

test "the pattern follows the design as that shrinks" {
  tab = open_pattern(Design { ..sampler, segments: 72, rows: 24 })
  tab.type("Segments", "8")
  tab.type("Rows", "6")
  expect without_spaces(tab.texts(css(".chart-row")))[4..] == ["B○○■■■○○○B", "A●○○○●○○○A"]
}

test "strips change no count of panels" {
  set_time_limit(2m)
  tab = open_pattern(example("Fiesta"))
  key = tab.texts(css("#key li"))
  expect tab.has_text(css("#cutting-total"), "Cut 960 panels in all, as 960 pieces")
  tab.click("Make")
  tab.click("Cut strips")
  expect tab.has_text(css("#cutting-total"), "Cut 960 panels in all, as 656 pieces")
  expect tab.has_text(css("#facts"), "960 panels") and tab.texts(css("#key li")) == key
  expect tab.texts(css(".cutting tbody tr")).any(line => line.starts_with("■ Navy H–P 24 1–4, "))
}

// The cutting list has the cap once, in the tissue that its template and the instructions name.
fn expect_cap(tab: BrowserTab, tissue: Tissue) {
  lines = tab.texts(css(".cutting tbody tr")).filter(line => line.contains("Cap"))
  expect lines == ["{tissue.symbol} {tissue.label} Cap 1"]
  expect tab.texts(css(".caption")).last() == "Cap, cut 1 in {tissue.label}"
  expect tab.has_text(css("#steps"), "cover that with {tissue.label} tissue")
}

test "the cap has the commonest tissue of the top row, and a tie goes to the first" {
  set_time_limit(2m)
  (name, tissue) = each(("Mesa", Tissue.ivory), ("Peppermint", :cherry), ("Fiesta", :violet))
  expect_cap(open_pattern(example(name)), tissue)
}

test "the cap isn't counted as a panel" {
  set_time_limit(2m)
  tab = open_pattern(example("Fiesta"))
  expect tab.has_text(css("#cutting-total"), "Cut 960 panels")
  expect without_spaces(tab.texts(css("#key li"))).has("★Violet104")
}

test "the cap follows what's painted on the top row" {
  set_time_limit(2m)
  (segment, paint, tissue) = each((7, Tissue.ivory, Tissue.ivory), (0, :black, :cobalt))
  var design = example("First flight")
  design.patches[Panel { row: 5, segment }] = paint
  tab = open_pattern(design)
  expect_cap(tab, tissue)
  expect cut_counts(tab).sum() == 48 + 1 and tab.has_text(css("#cutting-total"), "Cut 48 panels")
  tab.click("Colors")
  tab.click("Clear them")
  expect_cap(tab, :lemon)
}

test "the message's warnings head the first page, and no other, whichever part is first" {
  set_time_limit(3m)
  (kept, words) = (all_parts[each(0..5)], each("HI", "HØ", "HØI"))
  tab = open_pattern(Design { segments: 12, rows: 6, message: Message { words } })
  warnings = tab.texts(css("#too-wide, #left-out"))
  untick_all_but(tab, kept)
  tab.click("Aloft")
  tab.set_printing(true)
  expect warnings.size > 0 and tab.texts(css("#too-wide, #left-out")) == warnings
  expect tab.texts(css(".leaf"))[0].starts_with(warnings.join(" "))
}

test "the message's warnings come before the cutting list's, and Print asks only about them" {
  set_time_limit(2m)
  var design = Design { ..example("First flight"), height_cm: 150 }
  design.message.words = "HØI"
  tab = open_pattern(design)
  untick_all_but(tab, "Cutting list")
  width = "It takes 7 segments, and 3 can be read from one side."
  missing = "Left out: Ø. The alphabet has A to Z, digits and ♥ ! ? & + - ' : , ."
  expect tab.texts(css(".leaf > *"))[..5] == [
    "The message is too wide to read. {width}",
    "The message can't be spelled in full. {missing}",
    "Cutting list",
    "Cut 48 panels in all, as 48 pieces, and one cap. Each panel has the template for its row.",
    "16 panels fit no sheet of 50 by 75 cm.",
  ]

  tab.click("Print")
  expect tab.texts(css("dialog h2, dialog p"))
    == ["Your message is too wide to read, and can't be spelled in full", "{width} {missing}"]
}
