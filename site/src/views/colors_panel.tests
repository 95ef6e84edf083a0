import test_tabs { BrowserTab, css, role }
import ../helpers { open_colors, open_room }
import ../rules/design { Design }

with test_tabs

fn add(tab: BrowserTab, motif: Str) {
  tab.click("Add a layer")
  tab.click(role(:menuitem, motif))
}

test "a repeat snaps, and comes back when the segments suit it" {
  tab = open_colors()
  tab.type("Repeats", "11")
  expect tab.texts(css("#snap")) == ["11 doesn't divide 48, so it's 12 repeats of 4 segments."]
  expect tab.has_text(css(".alert"), "no room for Lemon or Lime or Teal or Violet.")
  tab.click("Shape")
  tab.type("Segments", "44")
  tab.click("Colors")
  expect tab.texts(css("#snap")) == ["That makes 11 repeats of 4 segments."]
}

test "layers are added on top, edited one at a time, reordered and removed" {
  tab = open_colors()
  add(tab, "Bands")
  expect tab.texts(css(".layer")) == ["Bands", "Spiral"]
  tab.type("Thickness", "5")
  tab.click(css(".layer", text: "Spiral"))
  expect tab.value("Thickness") == "2"
  tab.press_in("Move Bands", "space")
  tab.press("down")
  tab.press("space")
  expect tab.texts(css(".layer")) == ["Spiral", "Bands"] and tab.value("Thickness") == "5"
  tab.click("Remove Bands")
  expect tab.value("Thickness") == "2"
  tab.click("Remove Spiral")
  expect tab.has_text(css("aside"), "There are no layers yet.")
}

test "there can be eight layers" {
  tab = open_colors()
  for _ in 0..7 { add(tab, "Checks") }
  expect tab.count(css(".layer")) == 8 and tab.is_disabled("Add a layer")
}

test "a layer's tissues are changed, added and removed, but not the last" {
  tab = open_colors()
  add(tab, "Stripes")
  tab.click("Add a tissue")
  tab.click("Tissue 2: Cherry")
  tab.click("Teal")
  tab.click("Tissue 1: Ivory")
  tab.click("Remove this tissue")
  tab.click("Tissue 1: Teal")
  expect not tab.is_visible("Remove this tissue")
}

test "a layer's rows follow an undo, and keep their place when the rows are halved" {
  tab = open_colors()
  tab.type("Lowest row", "4")
  tab.type("Highest row", "9")
  expect tab.texts(css("#rows-covered")) == ["E to K"]
  tab.click("Undo")
  expect tab.texts(css("#rows-covered")) == ["E to V"] and tab.value("Highest row") == "19"
  tab.click("Shape")
  tab.type("Rows", "10")
  tab.click("Colors")
  expect tab.texts(css("#rows-covered")) == ["C to K"]
}

// The symbols of a row of the assembly chart, between its letters.
fn chart_row(tab: BrowserTab, letter: Str) -> Text {
  tab.texts(css(".chart-row", showing: letter))[0].replace(" ", "").replace(letter, "")
}

test "each control reaches the panels" {
  set_time_limit(2m)
  spiral = Layer { motif: :spiral, tissues: [:navy], repeats: 1 }
  tab = open_room(design: Design { segments: 8, rows: 18, layers: [spiral] })
  tab.click("Pattern")
  tab.click("Colors")
  expect chart_row(tab, "A") == "■·······" and chart_row(tab, "B") == "··■·····"
  tab.click("Compensate for narrow rows")
  expect chart_row(tab, "B") == "·■······"
  tab.click("Wind the other way")
  expect chart_row(tab, "B") == "·······■"
  tab.type("Lean", "4")
  tab.type("Repeats", "3")
  expect chart_row(tab, "B") == "··■···■·"
  tab.click("Base tissue: Ivory")
  tab.click("Lemon")
  expect chart_row(tab, "B") == "○○■○○○■○"
  add(tab, "Bands")
  tab.type("Gap", "0")
  expect chart_row(tab, "B") == "········"
}
