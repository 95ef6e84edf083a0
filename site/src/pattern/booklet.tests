import colors
import palette
import test_tabs { BrowserTab, css }
import ../helpers { cut_counts, example, in_strips, open_pattern, plan_of }
import ../rules/balloon { Balloon }
import ../rules/cutting { cutting_list }
import ../rules/design { Design }
import ../rules/envelope { steps_per_row }
import ../rules/grid { Panel }
import ../rules/layer { Layer }
import ../rules/level { Span }
import ../rules/message { Message }
import ../rules/shape { Shape }
import ../rules/tissue { Tissue }

with test_tabs

// A navy L on lemon, over a row that has two cherry panels.
const sampler = Design {
  shape: Shape { width: 0, mouth: 100 },
  height_cm: 50,
  segments: 8,
  rows: 6,
  base: :lemon,
  layers: [Layer { motif: :stripes, tissues: [:cherry], repeats: 2, span: Span { high: 0 } }],
  message: Message { words: "L", level: 999 },
}

fn without_spaces(texts: [Text]) -> List<Text> { texts.map(text => text.replace(" ", "")) }

test "the chart has each panel's symbol, with the mouth at the bottom" {
  tab = open_pattern(sampler)
  expect without_spaces(tab.texts(css(".chart-row"))) == [
    "F○○■○○○○○F",
    "E○○■○○○○○E",
    "D○○■○○○○○D",
    "C○○■○○○○○C",
    "B○○■■■○○○B",
    "A●○○○●○○○A",
  ]
}

test "a wide chart is split into blocks that have each segment once" {
  tab = open_pattern(Design { ..sampler, segments: 26 })
  expect tab.texts(css(".chart-number")) == List.filled_by(26, i => "{i + 1}")
  rows = without_spaces(tab.texts(css(".chart-row")))
  expect rows[4] == "B○○○○○○○○○○○■■B" and rows[10] == "B■○○○○○○○○○○○○B"
  expect tab.texts(css("[aria-label^=Chart] + figcaption")) == [
    "The right edge of segment 13 joins the left edge of segment 14.",
    "The right edge of segment 26 joins the left edge of segment 1.",
  ]
}

// This uses every tissue, and no two neighbors are alike.
fn patchwork_tissue(row: Int, segment: Int) -> Tissue {
  Tissue.all[(5 * row + segment) % Tissue.all.size]
}

fn patchwork() -> Design {
  var design = Design { ..sampler, segments: 26 }
  for row in 0..design.rows {
    for segment in 0..design.segments {
      design.patches[Panel { row, segment }] = patchwork_tissue(row, segment)
    }
  }

  design
}

test "each square of the chart has its panel's color, and a symbol that shows on it" {
  tab = open_pattern(patchwork())
  for row in 0..6 {
    for segment in 0..26 {
      tissue = patchwork_tissue(row, segment)
      line = "figure:nth-of-type({segment / 13 + 1}) .chart-row:nth-child({6 - row})"
      square = "{line} rect:nth-of-type({segment % 13 + 1})"
      expect tab.attribute(css(square), "fill") == "{tissue.hex}"
      symbol = tab.attribute(css("{square} + text", text: tissue.symbol), "fill")
        else panic("a symbol has no fill")
      ink = colors.parse(symbol) else panic("{symbol} isn't a color")
      expect palette.contrast(ink, tissue.color()) > 3.0
    }
  }
}

test "each square is printed beside its row's letter and above its segment's number" {
  tab = open_pattern(sampler)
  tab.set_printing(true)
  numbers = tab.bounding_boxes(css(".chart-number"))
  letters = tab.bounding_boxes(css(".chart-row .edge:first-child"))
  squares = tab.bounding_boxes(css(".chart-row rect"))
  expect squares.size == 48
  for i, square in squares {
    (line, column) = (i / 8, i % 8)
    (letter, number) = (letters[line], numbers[column])
    expect square.x < number.x + number.width / 2.0 < square.x + square.width
    expect square.y < letter.y + letter.height / 2.0 < square.y + square.height

    // So the chart isn't mirrored or upside down, which its text alone wouldn't show.
    expect column == 0 or square.x > squares[i - 1].x
    expect line == 0 or square.y > squares[i - 8].y
  }
}

test "with strips, the chart keeps every square, and frames each piece" {
  tab = open_pattern(Design { ..sampler, cuts_strips: true })
  squares = tab.bounding_boxes(css(".chart-row rect"))
  expect squares.size == 48 and without_spaces(tab.texts(css(".chart-row")))[4] == "B○○■■■○○○B"

  // The labels of the squares whose middles are in each frame.
  framed = tab.bounding_boxes(css(".piece")).map(frame => {
    var labels = List<Text>()
    for i, square in reverse squares {
      (x, y) = (square.x + square.width / 2.0, square.y + square.height / 2.0)
      if frame.x < x < frame.x + frame.width and frame.y < y < frame.y + frame.height {
        labels.push(Panel { row: 5 - i / 8, segment: i % 8 }.label())
      }
    }

    labels.join("")
  })

  expect framed.join(" ")
    == "A1 B1C1D1E1F1 A2B2C2D2E2F2 A3 B3C3D3E3F3 A4 B4 C4D4E4F4 A5 B5 C5D5E5F5 "
      + "A6B6C6D6E6F6 A7B7C7D7E7F7 A8B8C8D8E8F8"
}

test "each block of a wide chart frames its own segments' pieces" {
  var design = Design { segments: 26, rows: 6, height_cm: 40, cuts_strips: true }
  design.patches[Panel { row: 2, segment: 25 }] = :black
  tab = open_pattern(design)
  expect tab.count(css("[aria-label='Chart of segments 1 to 13'] .piece")) == 13
  expect tab.count(css("[aria-label='Chart of segments 14 to 26'] .piece")) == 15
}

test "the instructions tell of strips only when there are some" {
  set_time_limit(2m)
  (design, has_strips) = each(
    (example("Lantern"), false),
    (in_strips("Lantern"), true),
    (in_strips("First flight"), false),
  )
  tab = open_pattern(design)
  expect tab.has_text(css("#steps"), "strip") == has_strips
  expect tab.has_text(css("#steps"), "Trace the strips.") == has_strips
  expect tab.has_text(css("#steps"), "A strip is joined at its ends") == has_strips
}

test "the cover's key shows each tissue in its own color" {
  tab = open_pattern(patchwork())
  for i, tissue in Tissue.all {
    item = "#key li:nth-child({i + 1})"
    expect tab.has_text(css(item), tissue.label)
    style = tab.attribute(css("{item} .symbol"), "style") else panic("a symbol has no style")
    color = tissue.color()
    expect style.contains("background-color: rgb({color.red()}, {color.green()}, {color.blue()})")
  }
}

test "the cover counts each tissue's panels, and measures the hoops" {
  tab = open_pattern(sampler)
  expect without_spaces(tab.texts(css("#key li"))) == ["●Cherry2", "○Lemon39", "■Navy7"]
  expect tab.texts(css("#facts")) == [
    "It has 8 segments of 6 rows, which makes 48 panels, and one cap. It's 50 cm tall and 26 cm wide.",
  ]

  // An octagon is 6.123 times its radius round, and these have radii of 13 and 8.06 cm.
  expect tab.has_text(css("#steps"), "79.6 cm round, at the widest point")
  expect tab.has_text(css("#steps"), "over a hoop 49.4 cm round")
}

test "a chart whose blocks are uneven still has each panel once" {
  set_time_limit(2m)
  segments = each(25, 49, 71)
  tab = open_pattern(Design { ..sampler, segments })
  expect tab.texts(css(".chart-number")) == List.filled_by(segments, i => "{i + 1}")
  expect tab.count(css(".chart-row rect")) == 6 * segments
}

test "the pattern follows the design as that shrinks" {
  tab = open_pattern(Design { ..sampler, segments: 72, rows: 24 })
  tab.type("Segments", "8")
  tab.type("Rows", "6")
  expect without_spaces(tab.texts(css(".chart-row")))[4..] == ["B○○■■■○○○B", "A●○○○●○○○A"]
}

test "each symbol is drawn in the middle of its own square" {
  tab = open_pattern(sampler)
  squares = tab.bounding_boxes(css(".chart-row rect"))
  for i, symbol in tab.bounding_boxes(css(".chart-row rect + text:not(.edge)")) {
    square = squares[i]
    expect (symbol.x + symbol.width / 2.0).is_near(square.x + square.width / 2.0, 3.0)
    expect (symbol.y + symbol.height / 2.0).is_near(square.y + square.height / 2.0, 3.0)
  }
}

test "the cutting list says how many of each tissue to cut for each row, and where they go" {
  tab = open_pattern(sampler)
  expect tab.texts(css(".cutting tbody tr")) == [
    "● Cherry A 2 1, 5",
    "○ Lemon A 6 2–4, 6–8",
    "○ Lemon B 5 1–2, 6–8",
    "○ Lemon C 7 1–2, 4–8",
    "○ Lemon D 7 1–2, 4–8",
    "○ Lemon E 7 1–2, 4–8",
    "○ Lemon F 7 1–2, 4–8",
    "○ Lemon Cap 1",
    "■ Navy B 3 3–5",
    "■ Navy C 1 3",
    "■ Navy D 1 3",
    "■ Navy E 1 3",
    "■ Navy F 1 3",
  ]

  // Only numbers are set to the right.
  expect tab.texts(css(".cutting th.numeric")) == ["Cut"]
}

test "the longest cutting list shows every line, however it's sorted" {
  set_time_limit(2m)

  // Every row of this has all 16 tissues.
  layers: List<Layer> = [
    Layer { id: 0, motif: :stripes, tissues: Tissue.all[..3], repeats: 1 },
    Layer { id: 1, motif: :stripes, tissues: Tissue.all[3..9], repeats: 2 },
    Layer { id: 2, motif: :stripes, tissues: [:black], repeats: 9 },
    Layer { id: 3, motif: :checks, tissues: Tissue.all[9..15], repeats: 4 },
  ]

  tab = open_pattern(Design { segments: 72, rows: 24, layers })
  tab.click(css(".cutting th button", text: "Row"))
  counts = cut_counts(tab)
  expect counts.size == 24 * 16 + 1 and counts.sum() == 24 * 72 + 1
  expect tab.has_text(css("#cutting-total"), "Cut 1,728 panels")
  expect tab.texts(css(".cutting tbody td:nth-child(2)"))[383..] == ["Z", "Cap"]
}

test "the cap's line is sorted by its count as any other is, but by row it's always last" {
  tab = open_pattern(example("First flight"))
  for (column, order, position) in [
    ("Cut", "ascending", 0),
    ("Cut", "descending", 24),
    ("Row", "ascending", 24),
    ("Row", "descending", 24),
  ] {
    tab.click(css(".cutting th button", text: column))
    expect tab.texts(css(".cutting th[aria-sort={order}]")) == [column]
    lines = tab.texts(css(".cutting tbody tr"))
    expect lines.size == 25 and lines[position] == "○ Lemon Cap 1"
  }
}

test "with strips, the cutting list has a line for each tissue and run of rows" {
  tab = open_pattern(in_strips("Lantern"))
  expect tab.texts(css(".cutting tbody tr")) == [
    "◆ Coral E–F 16 1–16",
    "▲ Orange G–H 16 1–16",
    "○ Lemon J–K 16 1–16",
    "★ Violet A–B 16 1–16",
    "+ Magenta C–D 16 1–16",
    "· Ivory L–M 16 1–16",
    "· Ivory Cap 1",
  ]

  expect tab.has_text(css("#cutting-total"), "Cut 192 panels in all, as 96 pieces, and one cap.")
}

test "strips change no count of panels" {
  set_time_limit(2m)
  tab = open_pattern(example("Fiesta"))
  key = tab.texts(css("#key li"))
  expect tab.has_text(css("#cutting-total"), "Cut 960 panels in all, as 960 pieces")
  tab.click("Make")
  tab.click("Cut strips")
  expect tab.has_text(css("#cutting-total"), "Cut 960 panels in all, as 656 pieces")
  expect tab.has_text(css("#facts"), "960 panels") and tab.texts(css("#key li")) == key
  expect tab.texts(css(".cutting tbody tr")).any(line => line.starts_with("■ Navy H–P 24 1–4, "))
}

test "strips can make more lines than there are rows and tissues, and they all show" {
  set_time_limit(3m)
  var design = Design { segments: 72, rows: 24, cuts_strips: true }
  for segment in 0..72 {
    for row in 0..24 {
      tissue = Tissue.all[(row / (1 + segment / 16) + segment) % 16]
      design.patches[Panel { row, segment }] = tissue
    }
  }

  lots = cutting_list(plan_of(design))
  expect lots.size > 24 * 16 + 2
  expect open_pattern(design).count(css(".cutting tbody tr")) == lots.size
}

test "the seam lengths that are shown match from row to row" {
  tab = open_pattern(sampler)
  lines =
    tab.texts(css(".seams tbody tr")).map(line => line.split(' ').list().map(cell => "{cell}"))
  expect lines.map(line => line[0]).join("") == "ABCDEF"
  expect lines[0][1] == "61.7" and lines[5][2] == "13.9"
  for row in 1..6 {
    expect lines[row][1] == lines[row - 1][2] and lines[row][3] == lines[row][4]
  }
}

test "the side that is shown for a row is the length of its seam on the balloon" {
  seam = Balloon(sampler).envelope.seam
  sides = List.filled_by(6, row => {
    var length = 0.0
    for step in row * steps_per_row..(row + 1) * steps_per_row {
      length += (seam[step + 1] - seam[step]).length()
    }

    length.to_fixed(1)
  })

  tab = open_pattern(sampler)
  expect tab.texts(css(".seams td:nth-child(4)")) == sides
  expect tab.texts(css(".seams td:nth-child(5)")) == sides
}

test "there is a template for each row, and one for the cap" {
  expect open_pattern(sampler).texts(css(".caption")).join("; ")
    == "Row A, cut 8; Row B, cut 8; Row C, cut 8; Row D, cut 8; Row E, cut 8; Row F, cut 8; Cap, cut 1 in Lemon"
}

test "a template that is larger than the paper says how its sheets go together" {
  // The cap is 0.14 of the width, which is 269 mm, so it needs two sheets each way.
  tab = open_pattern(Design { shape: Shape { width: 100 }, height_cm: 150, segments: 72, rows: 24 })
  expect tab.texts(css(".tiling")).map(text => "{text.cut('.').0}") == [
    "Cap: this sheet is 1 of 2 across, and 1 of 2 down",
    "Cap: this sheet is 2 of 2 across, and 1 of 2 down",
    "Cap: this sheet is 1 of 2 across, and 2 of 2 down",
    "Cap: this sheet is 2 of 2 across, and 2 of 2 down",
  ]
}

// The cutting list has the cap once, in the tissue that its template and the instructions name.
fn expect_cap(tab: BrowserTab, tissue: Tissue) {
  lines = tab.texts(css(".cutting tbody tr")).filter(line => line.contains("Cap"))
  expect lines == ["{tissue.symbol} {tissue.label} Cap 1"]
  expect tab.texts(css(".caption")).last() == "Cap, cut 1 in {tissue.label}"
  expect tab.has_text(css("#steps"), "cover that with {tissue.label} tissue")
}

test "the cap has the commonest tissue of the top row, and a tie goes to the first" {
  set_time_limit(2m)
  (name, tissue) = each(("Mesa", Tissue.ivory), ("Peppermint", :cherry), ("Fiesta", :violet))
  expect_cap(open_pattern(example(name)), tissue)
}

test "the cap isn't counted as a panel" {
  set_time_limit(2m)
  tab = open_pattern(example("Fiesta"))
  expect tab.has_text(css("#cutting-total"), "Cut 960 panels")
  expect without_spaces(tab.texts(css("#key li"))).has("★Violet104")
}

test "the cap follows what's painted on the top row" {
  set_time_limit(2m)
  (segment, paint, tissue) = each((7, Tissue.ivory, Tissue.ivory), (0, :black, :cobalt))
  var design = example("First flight")
  design.patches[Panel { row: 5, segment }] = paint
  tab = open_pattern(design)
  expect_cap(tab, tissue)
  expect cut_counts(tab).sum() == 48 + 1 and tab.has_text(css("#cutting-total"), "Cut 48 panels")
  tab.click("Colors")
  tab.click("Clear them")
  expect_cap(tab, :lemon)
}
