import test_tabs { css }
import ../helpers { open_room }

test "an example replaces the design, and one undo brings that back" with test_tabs {
  tab = open_room()
  tab.click("Shape")
  tab.type("Rows", "10")
  tab.click("Gallery")
  tab.double_click("First flight")
  tab.click("Open it")
  expect tab.texts(css("#summary")) == ["A tissue model of 48 panels, 40 cm tall and 36 cm wide"]
  tab.click("Undo")
  expect tab.texts(css("#summary")) == ["A tissue model of 480 panels, 80 cm tall and 72 cm wide"]
}

test "a design isn't lost by picking an example and then leaving" with test_tabs {
  tab = open_room()
  tab.type("Rows", "10")
  tab.click("Gallery")
  tab.click("First flight")
  tab.reload()
  expect tab.value("Rows") == "10"
}

test "only a design of the person's own is asked about" with test_tabs {
  tab = open_room()
  tab.click("Gallery")
  tab.click("First flight")
  expect tab.has_text(css("#summary"), " 48 panels") and not tab.is_visible(css("dialog"))
  tab.click("Shape")
  tab.type("Rows", "10")
  tab.click("Gallery")
  tab.click("Lantern")
  expect tab.has_text(css("dialog"), "Open Lantern?")
  tab.click("Keep mine")
  expect tab.has_text(css("#summary"), " 80 panels") and tab.is_focused("Lantern")
}
