import test_tabs { css, open_tab }
import ./helpers { shared_address }

with test_tabs

test "a link opens its balloon in another browser, but not again at a reload" {
  tab = open_tab(shared_address())
  expect tab.value("Segments") == "20" and tab.address() == "/"
  tab.type("Segments", "30")
  tab.reload()
  expect tab.value("Segments") == "30"
}

test "a link that was cut short says so" {
  tab = open_tab(shared_address()[..60])
  expect tab.has_text(css(".toast"), "That link is damaged") and tab.value("Segments") == "48"
}
