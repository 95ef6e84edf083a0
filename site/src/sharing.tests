import test_tabs { css, open_tab }
import ./helpers { copy_address }

with test_tabs

// The address of a balloon that has 20 segments.
fn shared_address() -> Text {
  tab = open_tab("/", browser: "friend")
  tab.type("Segments", "20")
  address = copy_address(tab)
  tab.close()
  address
}

test "a link opens its balloon in another browser, but not again at a reload" {
  tab = open_tab(shared_address())
  expect tab.value("Segments") == "20" and tab.address() == "/"
  tab.type("Segments", "30")
  tab.reload()
  expect tab.value("Segments") == "30"
}

test "a link asks before it replaces someone's own work" {
  address = shared_address()
  tab = open_tab("/")
  tab.type("Segments", "30")
  tab.visit(address)
  tab.click("Keep mine")
  expect tab.value("Segments") == "30"
  tab.visit(address)
  tab.click("Open it")
  expect tab.value("Segments") == "20"
  tab.click("Undo")
  expect tab.value("Segments") == "30"
}

test "a link that was cut short says so" {
  tab = open_tab(shared_address()[..60])
  expect tab.has_text(css(".toast"), "That link is damaged") and tab.value("Segments") == "48"
}
