import colors
import palette
import test_tabs { css }
import ../helpers { open_pattern, patchwork, patchwork_tissue, sampler, without_spaces }
import ../rules/design { Design }
import ../rules/grid { Panel }

with test_tabs

test "the chart has each panel's symbol, with the mouth at the bottom" {
  tab = open_pattern(sampler)
  expect without_spaces(tab.texts(css(".chart-row"))) == [
    "F○○■○○○○○F",
    "E○○■○○○○○E",
    "D○○■○○○○○D",
    "C○○■○○○○○C",
    "B○○■■■○○○B",
    "A●○○○●○○○A",
  ]
}

test "a wide chart is split into blocks that have each segment once" {
  tab = open_pattern(Design { ..sampler, segments: 26 })
  expect tab.texts(css(".chart-number")) == List.filled_by(26, i => "{i + 1}")
  rows = without_spaces(tab.texts(css(".chart-row")))
  expect rows[4] == "B○○○○○○○○○○○■■B" and rows[10] == "B■○○○○○○○○○○○○B"
  expect tab.texts(css("[aria-label^=Chart] + figcaption")) == [
    "The right edge of segment 13 joins the left edge of segment 14.",
    "The right edge of segment 26 joins the left edge of segment 1.",
  ]
}

test "a chart whose blocks are uneven still has each panel once" {
  set_time_limit(2m)
  segments = each(25, 49, 71)
  tab = open_pattern(Design { ..sampler, segments })
  expect tab.texts(css(".chart-number")) == List.filled_by(segments, i => "{i + 1}")
  expect tab.count(css(".chart-row rect")) == 6 * segments
}

test "each square of the chart has its panel's color, and a symbol that shows on it" {
  tab = open_pattern(patchwork())
  for row in 0..6 {
    for segment in 0..26 {
      tissue = patchwork_tissue(row, segment)
      line = "figure:nth-of-type({segment / 13 + 1}) .chart-row:nth-child({6 - row})"
      square = "{line} rect:nth-of-type({segment % 13 + 1})"
      expect tab.attribute(css(square), "fill") == "{tissue.hex}"
      symbol = tab.attribute(css("{square} + text", text: tissue.symbol), "fill")
        else panic("a symbol has no fill")
      ink = colors.parse(symbol) else panic("{symbol} isn't a color")
      expect palette.contrast(ink, tissue.color()) > 3.0
    }
  }
}

test "each square is printed beside its row's letter and above its segment's number" {
  tab = open_pattern(sampler)
  tab.set_printing(true)
  numbers = tab.bounding_boxes(css(".chart-number"))
  letters = tab.bounding_boxes(css(".chart-row .edge:first-child"))
  squares = tab.bounding_boxes(css(".chart-row rect"))
  expect squares.size == 48
  for i, square in squares {
    (line, column) = (i / 8, i % 8)
    (letter, number) = (letters[line], numbers[column])
    expect square.x < number.x + number.width / 2.0 < square.x + square.width
    expect square.y < letter.y + letter.height / 2.0 < square.y + square.height

    // So the chart isn't mirrored or upside down, which its text alone wouldn't show.
    expect column == 0 or square.x > squares[i - 1].x
    expect line == 0 or square.y > squares[i - 8].y
  }
}

test "each symbol is drawn in the middle of its own square" {
  tab = open_pattern(sampler)
  squares = tab.bounding_boxes(css(".chart-row rect"))
  for i, symbol in tab.bounding_boxes(css(".chart-row rect + text:not(.edge)")) {
    square = squares[i]
    expect (symbol.x + symbol.width / 2.0).is_near(square.x + square.width / 2.0, 3.0)
    expect (symbol.y + symbol.height / 2.0).is_near(square.y + square.height / 2.0, 3.0)
  }
}

test "with strips, the chart keeps every square, and frames each piece" {
  tab = open_pattern(Design { ..sampler, cuts_strips: true })
  squares = tab.bounding_boxes(css(".chart-row rect"))
  expect squares.size == 48 and without_spaces(tab.texts(css(".chart-row")))[4] == "B○○■■■○○○B"

  // The labels of the squares whose middles are in each frame.
  framed = tab.bounding_boxes(css(".piece")).map(frame => {
    var labels = List<Text>()
    for i, square in reverse squares {
      (x, y) = (square.x + square.width / 2.0, square.y + square.height / 2.0)
      if frame.x < x < frame.x + frame.width and frame.y < y < frame.y + frame.height {
        labels.push(Panel { row: 5 - i / 8, segment: i % 8 }.label())
      }
    }

    labels.join("")
  })

  expect framed.join(" ")
    == "A1 B1C1D1E1F1 A2B2C2D2E2F2 A3 B3C3D3E3F3 A4 B4 C4D4E4F4 A5 B5 C5D5E5F5 "
      + "A6B6C6D6E6F6 A7B7C7D7E7F7 A8B8C8D8E8F8"
}

test "each block of a wide chart frames its own segments' pieces" {
  var design = Design { segments: 26, rows: 6, height_cm: 40, cuts_strips: true }
  design.patches[Panel { row: 2, segment: 25 }] = :black
  tab = open_pattern(design)
  expect tab.count(css("[aria-label='Chart of segments 1 to 13'] .piece")) == 13
  expect tab.count(css("[aria-label='Chart of segments 14 to 26'] .piece")) == 15
}
