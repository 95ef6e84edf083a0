import ../helpers { plan_of }
import ./design { Design }
import ./layer { Layer }
import ./level { Span }
import ./tissue { SheetSize }

fn written_lots(cuts_strips: Bool) -> List<Text> {
  span = Span.of_rows(0, 1, 6)
  spiral = Layer { motif: :spiral, tissues: [:teal], repeats: 2, span }
  design = Design { segments: 8, rows: 6, layers: [spiral], compensates: false }
  lots =
    cutting_list(plan_of(Design { ..design, cuts_strips, sheet: SheetSize { length_cm: 150 } }))
  lots.map(lot => "{lot.cutout.form.label()} {lot.cutout.tissue.label} {lot.segment_list()}")
}

test "each row has a lot for each of its tissues" {
  expect written_lots(false) == [
    "A Teal 1, 5",
    "A Ivory 2–4, 6–8",
    "B Ivory 1, 3–5, 7–8",
    "B Teal 2, 6",
    "C Ivory 1–8",
    "D Ivory 1–8",
    "E Ivory 1–8",
    "F Ivory 1–8",
    "Cap Ivory ",
  ]
}

test "with strips, each run of rows has one" {
  expect written_lots(true) == [
    "A Teal 1, 5",
    "A Ivory 2, 6",
    "A–F Ivory 3–4, 7–8",
    "B–F Ivory 1, 5",
    "B Teal 2, 6",
    "C–F Ivory 2, 6",
    "Cap Ivory ",
  ]
}

test "a lot's written segments read back as its panels" (design: Design) {
  for lot in cutting_list(plan_of(design)) {
    if lot.cutout.form == :cap { continue }
    var numbers = List<Int>()
    for streak in lot.segment_list().split_text(", ") {
      ends = streak.split_text("–").list().filter_map(end => end.to_int())
      for number in ends[0]..=ends[ends.size - 1] { numbers.push(number) }
    }

    expect numbers == lot.segments.map(segment => segment + 1)
  }
}
