import codec
import test_tabs { BrowserTab, css, open_blank_tab, open_tab }
import ../helpers { copy_address, example, open_room }
import ../rules/design { Design }
import ../rules/gallery
import ../rules/tissue { SheetSize }

with test_tabs

fn open_make(design: Design) -> BrowserTab {
  tab = open_room(design: design)
  tab.click("Make")
  tab
}

fn settings(tab: BrowserTab) -> (Bool, Text, Text) {
  (tab.is_checked("Cut strips"), tab.value("Sheet width"), tab.value("Sheet length"))
}

test "the settings are saved with the design, and undone one at a time" {
  tab = open_make(example("First flight"))
  tab.click("Cut strips")
  tab.type("Sheet width", "20")
  tab.type("Sheet length", "150")
  tab.click("Undo")
  expect settings(tab) == (true, "20", "75")
  tab.click("Undo")
  tab.click("Undo")
  expect settings(tab) == (false, "50", "75") and tab.is_disabled("Undo")
  for _ in 0..3 { tab.click("Redo") }
  tab.reload()
  tab.click("Make")
  expect settings(tab) == (true, "20", "150")
}

// This has all that a design had before there was a Make tab.
const older_design = `{"shape":{},"height_cm":40,"segments":10,"rows":6,"base":"ivory",`
  + `"layers":[],"message":{},"compensates":true}`

test "an older design, saved or linked, has strips off and sheets of 50 by 75" {
  tab = open_blank_tab()
  if each(true, false) {
    tab.store(:local, "design", older_design)
    tab.visit("/")
  } else {
    tab.visit("/#balloon={codec.base64_url(older_design)}")
  }

  expect tab.value("Segments") == "10"
  tab.click("Make")
  expect settings(tab) == (false, "50", "75")
}

test "so do the Gallery's" {
  for it in gallery.examples {
    expect not it.design.cuts_strips
    expect it.design.sheet == SheetSize { width_cm: 50, length_cm: 75 }
  }
}

test "a link is refused if its sheets are too narrow or too wide" {
  (width, is_refused) = each((19, true), (20, false), (150, false), (151, true))
  tab = open_tab("/#balloon={codec.base64_url(`{"sheet":{"width_cm":` + "{width}}}")}")
  expect tab.has_text(css("body"), "That link is damaged") == is_refused
  tab.click("Make")
  expect tab.value("Sheet width") == if is_refused { "50" } else { "{width}" }
}

fn pieces(tab: BrowserTab) -> Text { tab.texts(css("#pieces strong")).join("") }

test "the count of pieces follows the switch and the sheets, through a link and Undo" {
  set_time_limit(2m)
  tab = open_make(example("Fiesta"))
  expect pieces(tab) == "960 pieces"
  tab.click("Cut strips")
  expect pieces(tab) == "656 pieces"
  tab.type("Sheet length", "30")
  expect pieces(tab) == "690 pieces"
  expect tab.has_text(css("#summary"), "960 panels")
  address = copy_address(tab)
  tab.click("Undo")
  expect pieces(tab) == "656 pieces"
  tab.close()

  other = open_tab(address, browser: "friend")
  other.click("Make")
  expect pieces(other) == "690 pieces" and settings(other) == (true, "50", "30")
}
