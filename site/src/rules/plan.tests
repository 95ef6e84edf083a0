import ../helpers { example, in_strips, plan_of }
import ./design { Design }
import ./template { edge_length }

fn written(plan: Plan, segment_number: Int) -> Text {
  segment = segment_number - 1
  plan.pieces_of(segment)
    .map(run => "{plan.balloon.tissues[run.first][segment].label} {run.label()}")
    .join(", ")
}

test "the examples have as many pieces as were counted by hand" {
  (name, singly, joined) = each(
    ("Lantern", 192, 96),
    ("Fiesta", 960, 656),
    ("Sweetheart", 704, 136),
    ("First flight", 48, 48),
  )
  (off, on) = (plan_of(example(name)), plan_of(in_strips(name)))
  expect off.piece_count() == singly and not off.has_strips()
  expect on.piece_count() == joined and on.has_strips() == (joined < singly)
}

test "Fiesta's segments are each divided in their own way" {
  plan = plan_of(in_strips("Fiesta"))
  expect written(plan, 1)
    == "Cherry A, Violet B, Teal C, Lime D, Lemon E–F, Orange G, Navy H–P, Lime Q, Lemon R, Orange S–T, Cherry U, Violet V"
  expect written(plan, 4).contains("Navy H–P")
  expect written(plan, 5).contains("Navy H, Ivory J, Navy K, Ivory L–N, Navy P")
  expect plan.flat[7..=13].sum(panel => edge_length(panel.right)).to_fixed(1) == "468.7"
}

test "a strip ends where it would be too long for the sheet" {
  plan = plan_of(in_strips("Fiesta", length_cm: 30))
  expect plan.piece_count() == 690
  expect written(plan, 1).contains("Orange G, Navy H–L, Navy M–P, Lime Q")
}

test "a box that's just as large as the sheet fits, but isn't turned to fit" {
  sheet = SheetSize { width_cm: 20, length_cm: 30 }
  expect fits(Extent { width: 200, height: 300 }, sheet)
  for (width, height) in [(201, 300), (200, 301), (300, 200)] {
    expect not fits(Extent { width, height }, sheet)
  }
}

test "a painted panel divides its strip" {
  var design = in_strips("Sweetheart")
  design.patches[Panel { row: 2, segment: 0 }] = :black
  expect plan_of(design).piece_count() == 138
  expect written(plan_of(design), 1) == "Magenta A–B, Black C, Magenta D–G, Ivory H–P, Magenta Q–X"
}

test "a plain segment is one strip, except for panels that fit no sheet" {
  plain = Design { ..in_strips("First flight"), layers: [] }
  (small, large) = (plan_of(plain), plan_of(Design { ..plain, height_cm: 150 }))
  for number in 1..=8 {
    expect written(small, number) == "Ivory A–F"
    expect written(large, number) == "Ivory A–B, Ivory C, Ivory D, Ivory E–F"
  }

  expect box_of(small.flat, Run { first: 0, last: 5 }) == Extent { width: 148, height: 527 }
}

// This follows the rule a panel at a time, and measures each longer piece afresh.
fn slowly_divided(design: Design, balloon: Balloon, segment: Int) -> List<Run> {
  flat = whole_segment(balloon.envelope)
  var pieces: List<Run> = [Run { first: 0, last: 0 }]
  for row in 1..design.rows {
    longer = Run { first: pieces[pieces.size - 1].first, last: row }
    if design.cuts_strips and balloon.tissues[row][segment] == balloon.tissues[row - 1][segment] {
      box = cutting_box(outline_of(flat[longer.first..=row]))
      if box.width <= design.sheet.width_cm * 10 and box.height <= design.sheet.length_cm * 10 {
        pieces[pieces.size - 1] = longer
        continue
      }
    }

    pieces.push(Run { first: row, last: row })
  }

  pieces
}

test "any design is divided as the rule says" (design: Design) {
  set_time_limit(2m)
  plan = plan_of(design)
  for segment in 0..design.segments {
    expect plan.pieces_of(segment) == slowly_divided(design, plan.balloon, segment)
  }
}
