import test_tabs { BrowserTab, css }
import ../helpers { example, open_room }
import ../rules/balloon { Balloon }
import ../rules/design { Design }
import ../rules/message { Message }

const unseen = "Its repeats can't be seen"

fn open_colors(name: Str) -> BrowserTab {
  tab = open_room(design: example(name))
  tab.click("Colors")
  tab
}

// The first sentence of each warning that shows.
fn alerts(tab: BrowserTab) -> List<Text> {
  tab.texts(css(".drawer .alert")).map(alert => "{alert.cut('.').0}")
}

test "chevrons that come out as plain bands are warned of" with test_tabs {
  tab = open_colors("Mesa")
  tab.type("Repeats", "16")
  tab.type("Lean", "4")
  expect alerts(tab) == [unseen]
  tab.type("Lean", "3")
  expect alerts(tab) == []
  tab.type("Repeats", "12")
  tab.type("Lean", "4")
  expect alerts(tab) == []
}

test "stripes that fill their repeat can't be seen, and leave no room" with test_tabs {
  tab = open_colors("Sweetheart")
  tab.type("Thickness", "2")
  expect alerts(tab) == [unseen, "This leaves no room for Rose"]
}

fn is_warned(layer: Layer, design: Design, words: Str) -> Bool {
  warnings(layer, Balloon(design).cloth).any(warning => warning.contains(words))
}

// The balloon with just this layer on it, over a tissue that the layer doesn't have.
fn alone(layer: Layer, design: Design) -> Balloon {
  base = Tissue.all.first_where(tissue => not layer.tissues.has(tissue)) else panic("it has all")
  Balloon(Design { ..design, base, layers: [layer], message: Message {}, patches: Map() })
}

test "a layer is warned of just when it would look the same with no repeats" (
  layer: Layer,
  design: Design,
) {
  is_plain = alone(layer, design).tissues.all(row => Set.of(row).size == 1)
  expect is_warned(layer, design, unseen) == (is_plain and layer.motif != :bands)
}
