import test_tabs { BrowserTab, css, open_blank_tab, open_tab }
import ./helpers { example, open_room, saved_design }
import ./rules/grid { Panel }
import ./rules/layer { Layer }
import ./rules/message { Message }
import ./rules/shape { Shape }

with test_tabs

test "changes are undone and redone one at a time, by button or by key" {
  tab = open_tab("/")
  expect tab.is_disabled("Undo") and tab.is_disabled("Redo")
  tab.type("Segments", "20")
  tab.type("Segments", "30")
  tab.click("Undo")
  expect tab.value("Segments") == "20"
  tab.press("ctrl+z")
  expect tab.value("Segments") == "48" and tab.is_disabled("Undo")
  tab.press("ctrl+shift+z")
  expect tab.value("Segments") == "20"
  tab.type("Rows", "9")
  expect tab.is_disabled("Redo")
}

test "a whole drag is one step" {
  tab = open_tab("/")
  tab.point_at(css("#outline"), 255.0, 87.0)
  tab.pointer_down()
  tab.point_at(css("#outline"), 270.0, 100.0)
  tab.point_at(css("#outline"), 330.0, 200.0)
  tab.pointer_up()
  tab.type("Rows", "9")
  tab.click("Undo")
  expect tab.value("Width") == "100"
  tab.click("Undo")
  expect tab.value("Width") == "50" and tab.is_disabled("Undo")
}

test "Undo goes back 200 steps, and no farther" {
  set_time_limit(5m)
  tab = open_room(design: example("First flight"))
  tab.click("Hold still")
  tab.type("Model height", "100")
  for change in 0..200 {
    tab.type("Model height", if change % 2 == 0 { "50" } else { "60" })
  }

  for _ in 0..199 { tab.click("Undo") }
  expect tab.is_enabled("Undo") and tab.value("Model height") == "50"
  tab.click("Undo")
  expect tab.is_disabled("Undo") and tab.value("Model height") == "100"
}

test "the design outlasts a reload, and so does an undo" {
  tab = open_tab("/")
  tab.type("Segments", "20")
  tab.type("Segments", "30")
  tab.click("Undo")
  tab.reload()
  expect tab.value("Segments") == "20"
}

test "two tabs share a design, and neither can undo the other's work" {
  (first, second) = (open_tab("/"), open_tab("/"))
  first.type("Segments", "20")
  second.type("Rows", "9")
  expect second.value("Segments") == "20" and first.value("Rows") == "9"
  expect first.is_disabled("Undo")
}

test "a saved design that breaks the limits is set aside" {
  tab = open_blank_tab()
  tab.store(:local, "design", `{"segments":0}`)
  tab.visit("/")
  expect tab.value("Segments") == "48"
}

// Each of its parts is unlike that of any example.
const own_work = Design {
  shape: Shape { width: 1 },
  height_cm: 31,
  segments: 9,
  rows: 7,
  layers: [Layer { motif: :stripes, tissues: [:silver] }],
  message: Message { words: "HI" },
  patches: Map.of([Panel { row: 0, segment: 0 }], panel => (panel, :rose)),
}

fn parts_changed(tab: BrowserTab) -> Int {
  kept = saved_design(tab)
  [
    kept.shape == own_work.shape,
    (kept.height_cm, kept.segments, kept.rows)
      == (own_work.height_cm, own_work.segments, own_work.rows),
    kept.layers == own_work.layers,
    kept.message == own_work.message,
    kept.patches == own_work.patches,
    (kept.cuts_strips, kept.sheet) == (own_work.cuts_strips, own_work.sheet),
  ].count(is_same => not is_same)
}

// The names of the buttons that aren't chosen or disabled. A screen has each in brackets, and adds
// its text after a colon if that's different.
fn buttons(tab: BrowserTab) -> List<Text> {
  var names = List<Text>()
  for rest in tab.screen().split('[').list()[1..] {
    shown = rest.cut(']').0
    if shown.ends_with(", on") or shown.ends_with(", disabled") { continue }
    names.push(if tab.is_visible(shown) { shown } else { shown.cut_last(':').0 })
  }

  names
}

test "no press of any button saves over more than one part of a person's design" {
  set_time_limit(5m)
  drawer_tab = each("Shape", "Colors", "Message", "Make", "Gallery")
  tab = open_room(design: own_work)
  tab.set_reduced_motion(true)
  tab.reload()
  tab.click(css("[role=tab]", showing: drawer_tab))
  labels = buttons(tab)
  expect labels.size > 10
  for label in labels {
    tab.click(label)
    expect parts_changed(tab) <= 1
    tab.press("escape")
    if tab.is_enabled("Undo") { tab.click("Undo") }
    tab.click("Aloft")
    tab.click(css("[role=tab]", showing: drawer_tab))
  }
}
