import test_tabs { BrowserTab, css }
import ../helpers { open_room }
import ../rules/design { Design }
import ../rules/layer { Layer }
import ../rules/level { Span }
import ../rules/message { Message }
import ../rules/shape { Shape }

with test_tabs

// A navy L on lemon, over a row that has two cherry panels.
const sampler = Design {
  shape: Shape { width: 0, mouth: 100 },
  height_cm: 50,
  segments: 8,
  rows: 6,
  base: :lemon,
  layers: [Layer { motif: :stripes, tissues: [:cherry], repeats: 2, span: Span { high: 0 } }],
  message: Message { words: "L", level: 999 },
}

fn open_pattern(design: Design) -> BrowserTab {
  tab = open_room(design: design)
  tab.click("Pattern")
  tab
}

fn without_spaces(texts: [Text]) -> List<Text> { texts.map(text => text.replace(" ", "")) }

test "the chart has each panel's symbol, with the mouth at the bottom" {
  tab = open_pattern(sampler)
  expect without_spaces(tab.texts(css(".chart-row"))) == [
    "F○○■○○○○○F",
    "E○○■○○○○○E",
    "D○○■○○○○○D",
    "C○○■○○○○○C",
    "B○○■■■○○○B",
    "A●○○○●○○○A",
  ]
}

test "a wide chart is split into blocks that have each segment once" {
  tab = open_pattern(Design { ..sampler, segments: 26 })
  expect tab.texts(css(".chart-number")) == List.filled_by(26, i => "{i + 1}")
  rows = without_spaces(tab.texts(css(".chart-row")))
  expect rows[4] == "B○○○○○○○○○○○■■B" and rows[10] == "B■○○○○○○○○○○○○B"
  expect tab.texts(css("figcaption")) == [
    "The right edge of segment 13 joins the left edge of segment 14.",
    "The right edge of segment 26 joins the left edge of segment 1.",
  ]
}

test "the cover counts each tissue's panels, and measures the hoops" {
  tab = open_pattern(sampler)
  expect without_spaces(tab.texts(css("#key li"))) == ["●Cherry2", "○Lemon39", "■Navy7"]
  expect tab.texts(css("#facts")) == [
    "It has 8 segments of 6 rows, which makes 48 panels, and one cap. It's 50 cm tall and 26 cm wide.",
  ]

  // An octagon is 6.123 times its radius round, and these have radii of 13 and 8.06 cm.
  expect tab.has_text(css("#steps"), "79.6 cm round, at the widest point")
  expect tab.has_text(css("#steps"), "over a hoop 49.4 cm round")
}

test "the pattern follows the design as that shrinks" {
  tab = open_pattern(Design { ..sampler, segments: 72, rows: 24 })
  tab.type("Segments", "8")
  tab.type("Rows", "6")
  expect without_spaces(tab.texts(css(".chart-row")))[4..] == ["B○○■■■○○○B", "A●○○○●○○○A"]
}

test "each symbol is drawn in the middle of its own square" {
  tab = open_pattern(sampler)
  squares = tab.bounding_boxes(css(".chart-row rect"))
  for i, symbol in tab.bounding_boxes(css(".chart-row rect + text:not(.edge)")) {
    square = squares[i]
    expect (symbol.x + symbol.width / 2.0).is_near(square.x + square.width / 2.0, 3.0)
    expect (symbol.y + symbol.height / 2.0).is_near(square.y + square.height / 2.0, 3.0)
  }
}
