import test_tabs { BoundingBox, BrowserTab, css }
import vectors { vec2 }
import ../helpers {
  example, in_strips, millimeters, open_pattern, open_printout, open_room, sampler,
}
import ../rules/balloon { Balloon }
import ../rules/design { Design }
import ../rules/stencil { segment_stencil, stencils }
import ../rules/shape { Point, Shape }
import ../rules/paper { arrange }

with test_tabs

// The first has several templates on a page, and the second has several pages to a template.
const small = Design { shape: Shape { width: 0, mouth: 100 }, height_cm: 40, segments: 12, rows: 6 }
const large = Design { shape: Shape { width: 100 }, height_cm: 80, segments: 8, rows: 6 }

// The selector for one template of one page. Both are counted from 0.
fn drawing(page: Int, position: Int) -> Text {
  "[aria-label='Template sheet {page + 1}'] > g:nth-child({position + 1})"
}

fn middle_of(box: BoundingBox) -> Point { vec2(box.x + box.width / 2.0, box.y + box.height / 2.0) }
fn printed_offset(pixels: Point) -> Point { vec2(millimeters(pixels.x), millimeters(pixels.y)) }

fn expect_polygon(tab: BrowserTab, selector: Str, outline: [Point]) {
  points = tab.attribute(css(selector), "points") else panic("{selector} has no points")
  numbers = points.replace(",", " ").split(' ').list().filter_map(number => number.to_float())
  expect numbers.size == 2 * outline.size
  for i, point in outline {
    expect (vec2(numbers[2 * i], numbers[2 * i + 1]) - point).length() < 0.01
  }
}

test "there is a template for each row, and one for the cap" {
  expect open_pattern(sampler).texts(css(".caption")).join("; ")
    == "Row A, cut 8; Row B, cut 8; Row C, cut 8; Row D, cut 8; Row E, cut 8; Row F, cut 8; Cap, cut 1 in Lemon"
}

test "a template that is larger than the paper says how its sheets go together" {
  // The cap is 0.14 of the width, which is 269 mm, so it needs two sheets each way.
  tab = open_pattern(Design { shape: Shape { width: 100 }, height_cm: 150, segments: 72, rows: 24 })
  expect tab.texts(css(".tiling")).map(text => "{text.cut('.').0}") == [
    "Cap: this sheet is 1 of 2 across, and 1 of 2 down",
    "Cap: this sheet is 2 of 2 across, and 1 of 2 down",
    "Cap: this sheet is 1 of 2 across, and 2 of 2 down",
    "Cap: this sheet is 2 of 2 across, and 2 of 2 down",
  ]
}

test "each template has its own caption, cutting line and seam line" {
  design = each(small, large)
  tab = open_printout(design)
  all = stencils(Balloon(design).envelope)
  for number, page in arrange(all.map(it => it.box)) {
    for position, placed in page.stencils {
      drawn = drawing(number, position)
      at = placed.stencil
      caption = if at == 6 {
        "Cap, cut 1 in Ivory"
      } else {
        "Row {"ABCDEF"[at..=at]}, cut {design.segments}"
      }

      expect tab.texts(css("{drawn} .caption")) == [caption]
      expect_polygon(tab, "{drawn} .cut", all[at].cut)
      expect_polygon(tab, "{drawn} .seam-line", all[at].seam)
    }
  }
}

test "each template is printed at its place on its page" {
  design = each(small, large)
  tab = open_printout(design)
  all = stencils(Balloon(design).envelope)
  frames = tab.bounding_boxes(css("svg.sheet"))
  for number, page in arrange(all.map(it => it.box)) {
    corner = vec2(frames[number].x, frames[number].y)
    for position, placed in page.stencils {
      seam = tab.bounding_box(css("{drawing(number, position)} .seam-line"))
      planned = vec2(F64(placed.x), F64(placed.y)) + all[placed.stencil].center()
      expect (printed_offset(middle_of(seam) - corner) - planned).length() < 0.2
    }
  }
}

// How far inside `outer` the left, right, top and bottom of `inner` are, in millimeters.
fn margins(inner: BoundingBox, outer: BoundingBox) -> [F64; 4] {
  near = printed_offset(vec2(inner.x - outer.x, inner.y - outer.y))
  far = printed_offset(vec2(outer.width - inner.width, outer.height - inner.height)) - near
  [near.x, far.x, near.y, far.y]
}

test "no template runs off its page or into another, and each keeps its letter when it's cut out" {
  tab = open_printout(small)
  frames = tab.bounding_boxes(css("svg.sheet"))
  cuts = tab.bounding_boxes(css(".cut"))
  expect cuts.size == 7 and frames.size == 2
  for i, cut in cuts {
    expect frames.any(frame => margins(cut, frame).all(margin => margin > -0.2))
    expect not cuts[..i].any(other => other.overlaps(cut))
  }

  expect tab.texts(css(".letter")).join("") == "ABCDEF"
  for row, letter in tab.bounding_boxes(css(".letter")) {
    expect margins(letter, cuts[row]).all(margin => margin > 5.0)
  }
}

const measured = Design { shape: Shape { width: 0 }, height_cm: 50, segments: 12, rows: 6 }

test "templates print at true size, even from a phone" {
  tab = open_room(design: measured)
  tab.resize(each(390, 1280), 800)
  tab.set_printing(true)
  cap = tab.bounding_boxes(css(".seam-line")).last() else panic("there are no templates")

  // The cap's corners are 18.2 mm from its center, so it's 35.16 mm across its flats. Its box may
  // take in the line's own 0.25 mm.
  expect 35.1 < millimeters(cap.width) < 35.5
}

test "each row's template is as wide as its seam lengths say, and the ruler is true" {
  tab = open_printout(measured)
  widths = tab.bounding_boxes(css(".seam-line")).map(box => millimeters(box.width))
  tops = tab.texts(css(".seams td:nth-child(3)")).filter_map(top => top.to_float())

  // The rows below the widest point are widest at their tops.
  for row in 0..3 { expect -0.1 < widths[row] - tops[row] < 0.4 }
  expect millimeters(tab.bounding_boxes(css(".ruler svg"))[0].width).is_near(50.0, 0.05)
}

test "the smallest cap has room for its caption, with the longest name of a tissue" {
  design = Design { shape: Shape { width: 0 }, height_cm: 30, segments: 8, rows: 6, base: :magenta }
  tab = open_printout(design)
  caption = tab.bounding_box(css(".caption", text: "Cap, cut 1 in Magenta"))
  room = stencils(Balloon(design).envelope)[6].box.width
  expect millimeters(caption.width) < F64(room)
}

test "the printed cutting line is 5 mm outside the seam line" {
  tab = open_printout(small)
  cuts = tab.bounding_boxes(css(".cut"))
  for i, seam in tab.bounding_boxes(css(".seam-line")) {
    [left, right, top, bottom] = margins(seam, cuts[i])
    expect top.is_near(5.0, 0.1) and bottom.is_near(5.0, 0.1)

    // A corner reaches farther than an edge does.
    expect left > 4.9 and right > 4.9
  }
}

test "a panel's printed notches are level, and point at its seam line from the allowance" {
  tab = open_printout(small)
  all = stencils(Balloon(small).envelope)
  seams = tab.bounding_boxes(css(".seam-line"))
  notches = tab.bounding_boxes(css("svg.sheet > g > path"))
  expect notches.size == 2 * small.rows
  for row in 0..small.rows {
    (left, right) = (notches[2 * row], notches[2 * row + 1])
    expect left.y.is_near(right.y, 0.1)
    tips = [vec2(left.x + left.width, middle_of(left).y), vec2(right.x, middle_of(right).y)]
    for side, tip in tips {
      planned = all[row].notches[side] - all[row].center()
      expect (printed_offset(tip - middle_of(seams[row])) - planned).length() < 0.2
    }
  }
}

test "each panel's arrow is on the crown's side of its letter" {
  tab = open_printout(small)
  arrows = tab.bounding_boxes(css(".letter + .arrow"))
  for row, letter in tab.bounding_boxes(css(".letter")) {
    expect middle_of(arrows[row]).y < letter.y
  }
}

test "pages that are trimmed to their frames lose none of their template" {
  tab = open_printout(large)
  frames = tab.bounding_boxes(css(".frame"))
  for i, page in tab.bounding_boxes(css(".headroom:has(.tiling) + svg.sheet")) {
    expect margins(frames[i], page).all(margin => margin.abs() < 0.3)
  }
}

// A template that's spread over several pages has its caption on each.
fn captions(design: Design) -> List<Text> {
  tab = open_pattern(design)
  var distinct = List<Text>()
  for caption in tab.texts(css(".caption")) {
    if distinct.last() != caption { distinct.push(caption) }
  }

  distinct
}

test "a row has a template only if some of it is cut singly, and strips share one" {
  set_time_limit(3m)
  expect captions(in_strips("Lantern")) == ["Whole segment", "Cap, cut 1 in Ivory"]
  expect captions(in_strips("First flight")) == captions(example("First flight"))
  expect captions(example("Fiesta")).size == 21

  fiesta = captions(in_strips("Fiesta"))
  for caption in ["Whole segment", "Row A, cut 48", "Row D, cut 24", "Row K, cut 4"] {
    expect fiesta.has(caption)
  }

  expect not fiesta.any(caption => caption.starts_with("Row E"))
}

// How many millimeters these parts of the first template are below the top of its seam line.
fn levels_of(tab: BrowserTab, parts: Str) -> List<F64> {
  seam = tab.bounding_box(css("{drawing(0, 0)} > .seam-line"))
  boxes = tab.bounding_boxes(css("{drawing(0, 0)} {parts}"))
  boxes.map(box => printed_offset(middle_of(box) - vec2(seam.x, seam.y)).y)
}

test "the whole segment has each row's letter and notches, and marks 5 mm beyond each seam" {
  set_time_limit(2m)
  design = Design { ..small, cuts_strips: true }
  tab = open_printout(design)
  drawn = drawing(0, 0)
  whole = segment_stencil(Balloon(design).envelope)
  expect_polygon(tab, "{drawn} .cut", whole.cut)
  expect_polygon(tab, "{drawn} > .seam-line", whole.seam)
  expect tab.texts(css("{drawn} .letter")).join("") == "ABCDEF"
  expect tab.texts(css("{drawn} .end-mark")).join(", ")
    == "from B, to A, from C, to B, from D, to C, from E, to D, from F, to E"

  (notches, letters) = (levels_of(tab, "> path"), levels_of(tab, ".letter"))
  (joins, marks) = (levels_of(tab, ".join"), levels_of(tab, ".end-mark polyline"))
  expect notches.size == 12 and joins.size == 5
  singles = stencils(Balloon(design).envelope)
  var level = 0.0
  for row in reverse 0..6 {
    single = singles[row]
    (row_top, row_bottom) = (single.seam[8].y, single.seam[0].y)
    for notch in notches[2 * row..2 * row + 2] {
      expect notch.is_near(level + single.notches[0].y - row_top, 0.2)
    }

    expect level < letters[row] < level + row_bottom - row_top
    level += row_bottom - row_top
    if row > 0 {
      expect joins[row - 1].is_near(level, 0.2)
      expect marks[2 * row - 2].is_near(level + 5.0, 0.2)
      expect marks[2 * row - 1].is_near(level - 5.0, 0.2)
    }
  }
}

test "a mark that lies across a row of under 10.5 mm keeps its arrowheads, but has no words" {
  set_time_limit(2m)
  tab = open_printout(Design { ..in_strips("Lantern"), rows: 24, height_cm: 30 })
  joins = levels_of(tab, ".join")
  (row_y, row_z) = (joins[21] - joins[22], joins[22])
  expect row_y.is_near(10.8, 0.1) and row_z.is_near(9.2, 0.1)

  marks = "{drawing(0, 0)} .end-mark"
  expect tab.count(css(marks)) == 46 and tab.count(css("{marks} path")) == 2 * 46
  expect tab.count(css("{marks} path:nth-of-type(2)")) == 46
  words = tab.texts(css("{marks} text"))
  expect words.size == 45 and words.has("from Z") and not words.has("to Y")
}
