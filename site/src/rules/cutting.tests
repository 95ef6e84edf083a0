import ./design { Design }
import ./layer { Layer }
import ./level { Span }

test "each row has a lot for each of its tissues" {
  span = Span.of_rows(0, 1, 6)
  spiral = Layer { motif: :spiral, tissues: [:teal], repeats: 2, span }
  balloon = Balloon(Design { segments: 8, rows: 6, layers: [spiral], compensates: false })
  expect cutting_list(balloon).map(lot => "{lot.row} {lot.tissue.label} {lot.segment_list()}") == [
    "0 Teal 1, 5",
    "0 Ivory 2–4, 6–8",
    "1 Ivory 1, 3–5, 7–8",
    "1 Teal 2, 6",
    "2 Ivory 1–8",
    "3 Ivory 1–8",
    "4 Ivory 1–8",
    "5 Ivory 1–8",
  ]
}

test "a lot's written segments read back as its panels" (design: Design) {
  for lot in cutting_list(Balloon(design)) {
    var numbers = List<Int>()
    for run in lot.segment_list().split_text(", ") {
      ends = run.split_text("–").list().filter_map(end => end.to_int())
      for number in ends[0]..=ends[ends.size - 1] { numbers.push(number) }
    }

    expect numbers == lot.panels.map(panel => panel.segment + 1)
  }
}
