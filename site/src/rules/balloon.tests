import ./layer { Layer }
import ./level { Span }
import ./message { Message }

fn picture(design: Design) -> List<Text> {
  Balloon(design).tissues.reversed().map(row => row.map(tissue => tissue.label[..1]).join(""))
}

const stripes = Layer { id: 1, motif: :stripes, tissues: [:cherry], repeats: 6 }
const band = Layer { id: 2, motif: :bands, tissues: [:teal], span: Span.of_rows(0, 2, 9) }

test "letters cover the banner, which covers the layers in order, which cover the base" {
  message = Message { words: "T", ink: :navy, banner: :lemon, level: 999 }
  design = Design { segments: 12, rows: 10, layers: [band, stripes], message, compensates: false }
  expect picture(design) == [
    "LLLLNNNLLLLL",
    "LLLLLNLLLLLL",
    "LLLLLNLLLLLL",
    "LLLLLNLLLLLL",
    "LLLLLNLLLLLL",
    "LLLLLLLLLLLL",
    "CICICICICICI",
    "TTTTTTTTTTTT",
    "TTTTTTTTTTTT",
    "TTTTTTTTTTTT",
  ]
}

// How many segments a single spiral moves between this row and the next.
fn stride(design: Design, row: Int) -> Int {
  tissues = Balloon(design).tissues
  (tissues[row + 1].find(:navy) else 0) - (tissues[row].find(:navy) else 0)
}

test "a spiral takes longer steps at the mouth, unless compensation is off" {
  spiral = Layer { motif: :spiral, tissues: [:navy], repeats: 1 }
  design = Design { segments: 48, rows: 18, layers: [spiral] }
  expect stride(design, 0) == 2 and stride(design, 9) == 1
  expect stride(Design { ..design, compensates: false }, 0) == 1
}

test "letters near the mouth are spread over more segments, unless compensation is off" {
  design = Design { segments: 48, rows: 18, message: Message { words: "HI" } }
  low = Design { ..design, message: Message { words: "HI", level: 200 } }
  expect Balloon(design).lettering.width() == 7
  expect Balloon(low).lettering.width() == 14
  expect Balloon(Design { ..low, compensates: false }).lettering.width() == 7
}

test "a stroke takes as many segments as its rows are narrow, from one to three" {
  // The balloon's radius is 359 mm. Rows 2 to 7 have 119, 140, 164, 191, 220 and 250, and rows 17
  // to 21 have 265, 227, 189, 152 and 118.
  strokes = List.filled_by(20, first_row => {
    message = Message { words: "HI", level: level.level_of(first_row + 2, 24) }
    Int(Balloon(Design { rows: 24, message }).stroke)
  })

  expect strokes == [3, 3, 2, 2, 2, 1, 1, 1, 1, 1, 1, 1, 1, 1, 1, 1, 2, 2, 2, 3]
}

test "letters are faint on a color like their own, and clear on a banner" {
  message = Message { words: "HI", ink: :magenta }
  expect Balloon(Design { layers: [stripes], message }).has_faint_letters()
  on_banner = Message { ..message, banner: :ivory }
  expect not Balloon(Design { layers: [stripes], message: on_banner }).has_faint_letters()
}

test "letters are faint where they run into a band of their own color" {
  above = Layer { motif: :bands, tissues: [:navy], span: Span.of_rows(9, 9, 12) }
  design = Design { segments: 8, layers: [above], message: Message { words: "T", ink: :navy } }
  expect picture(design)[2..5] == ["NNNNNNNN", "IINNNIII", "IIINIIII"]
  expect Balloon(design).has_faint_letters()
}

fn share_a_seam(one: Panel, other: Panel, segments: Int) -> Bool {
  apart = (one.segment - other.segment).abs()
  (one.row - other.row).abs() + min(apart, segments - apart) == 1
}

test "a stray panel in the letters' color makes them faint just when it's joined to one" {
  // The longer message reaches the closing seam.
  message = Message { words: each("O", "LT"), level: each(0, 500, 999) }
  design = Design { segments: 8, rows: 8, message, compensates: false }
  lettering = Balloon(design).lettering
  panels = List.filled_by(64, i => Panel { row: i / 8, segment: i % 8 })
  inked = panels.filter(panel => lettering.has_ink(panel.row, panel.segment))
  for stray in panels.filter(panel => not inked.has(panel)) {
    patches = Map.of([stray], panel => (panel, message.ink))
    is_joined = inked.any(panel => share_a_seam(panel, stray, 8))
    expect Balloon(Design { ..design, patches }).has_faint_letters() == is_joined
  }
}

test "a message that is too wide needs more segments, if any number will do" {
  expect segments_needed(Design { message: Message { words: "HELLO" } }, 1) == 46
  expect segments_needed(Design { message: Message { words: "HELLO", copies: 3 } }, 1) == 66
  expect segments_needed(Design { message: Message { words: "HAPPY BIRTHDAY" } }, 1) is none
}

test "any design can be built" (design: Design) {
  expect Balloon(design).tissues.sum(row => row.size) == design.rows * design.segments
}
