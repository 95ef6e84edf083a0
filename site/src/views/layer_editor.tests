import test_tabs { BrowserTab, css }
import ../helpers { example, open_room }

const unseen = "Its repeats can't be seen"

fn open_colors(name: Str) -> BrowserTab {
  tab = open_room(design: example(name))
  tab.click("Colors")
  tab
}

// The first sentence of each warning that shows.
fn alerts(tab: BrowserTab) -> List<Text> {
  tab.texts(css(".drawer .alert")).map(alert => "{alert.cut('.').0}")
}

test "chevrons that come out as plain bands are warned of" with test_tabs {
  tab = open_colors("Mesa")
  tab.type("Repeats", "16")
  tab.type("Lean", "4")
  expect alerts(tab) == [unseen]
  tab.type("Lean", "3")
  expect alerts(tab) == []
  tab.type("Repeats", "12")
  tab.type("Lean", "4")
  expect alerts(tab) == []
}

test "stripes that fill their repeat can't be seen, and leave no room" with test_tabs {
  tab = open_colors("Sweetheart")
  tab.type("Thickness", "2")
  expect alerts(tab) == [unseen, "This leaves no room for Rose"]
}
