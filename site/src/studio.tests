import test_tabs { css, open_blank_tab, open_tab }

with test_tabs

test "changes are undone and redone one at a time, by button or by key" {
  tab = open_tab("/")
  expect tab.is_disabled("Undo") and tab.is_disabled("Redo")
  tab.type("Segments", "20")
  tab.type("Segments", "30")
  tab.click("Undo")
  expect tab.value("Segments") == "20"
  tab.press("ctrl+z")
  expect tab.value("Segments") == "48" and tab.is_disabled("Undo")
  tab.press("ctrl+shift+z")
  expect tab.value("Segments") == "20"
  tab.type("Rows", "9")
  expect tab.is_disabled("Redo")
}

test "a whole drag is one step" {
  tab = open_tab("/")
  tab.point_at(css("#outline"), 255.0, 87.0)
  tab.pointer_down()
  tab.point_at(css("#outline"), 270.0, 100.0)
  tab.point_at(css("#outline"), 330.0, 200.0)
  tab.pointer_up()
  tab.type("Rows", "9")
  tab.click("Undo")
  expect tab.value("Width") == "100"
  tab.click("Undo")
  expect tab.value("Width") == "50" and tab.is_disabled("Undo")
}

test "the design outlasts a reload, and so does an undo" {
  tab = open_tab("/")
  tab.type("Segments", "20")
  tab.type("Segments", "30")
  tab.click("Undo")
  tab.reload()
  expect tab.value("Segments") == "20"
}

test "two tabs share a design, and neither can undo the other's work" {
  (first, second) = (open_tab("/"), open_tab("/"))
  first.type("Segments", "20")
  second.type("Rows", "9")
  expect second.value("Segments") == "20" and first.value("Rows") == "9"
  expect first.is_disabled("Undo")
}

test "a saved design that breaks the limits is set aside" {
  tab = open_blank_tab()
  tab.store(:local, "design", `{"segments":0}`)
  tab.visit("/")
  expect tab.value("Segments") == "48"
}
