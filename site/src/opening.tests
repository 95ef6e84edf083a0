import test_tabs { BrowserTab, css, open_tab }
import ./helpers { example, open_room }

with test_tabs

const warning = "It replaces the one that you've been designing, in every tab. To keep yours, copy its link first. Undo can bring it back only in this tab, and not after you close or reload it, or make a change in another."

fn link_to(design: Design) -> Text { "/#balloon={design.to_code()}" }

fn question(tab: BrowserTab) -> Text { tab.texts(css("dialog p")).join(" ") }

fn panels(tab: BrowserTab) -> Text {
  summary = tab.texts(css("#summary")).join("")
  summary.words().list()[4]
}

test "a link and the Gallery say that they replace the design in every tab, and what Undo can do" {
  set_time_limit(2m)
  first = open_room()
  first.type("Rows", "21")
  second = open_tab(link_to(example("Lantern")))
  expect question(second) == warning
  second.click("Keep mine")
  expect panels(first) == "1,008" and panels(second) == "1,008"

  second.visit(link_to(example("Lantern")))
  second.click("Open it")
  expect panels(first) == "192" and panels(second) == "192"
  second.click("Undo")
  expect panels(first) == "1,008" and panels(second) == "1,008"

  second.click("Gallery")
  second.click("Lantern")
  expect question(second) == warning
}
