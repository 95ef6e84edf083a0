fn inked(lettering: Lettering, row: Row) -> Text {
  List
    .filled_by(lettering.segments, segment => if lettering.has_ink(row, segment) {
      "#"
    } else {
      "."
    })
    .join("")
}

test "each copy is centered in its share of the balloon, the right way up" {
  lettering = Message { words: "LT", copies: 2, level: 500 }.lay_out(24, 10, 1)
  expect inked(lettering, 8) == "........................"
  expect inked(lettering, 7) == "..#...###.....#...###..."
  expect inked(lettering, 3) == "..###..#......###..#...."
  expect inked(lettering, 2) == "........................"
  expect [1, 2, 8, 9].map(row => lettering.has_banner(row)) == [false, true, true, false]
}

test "a wider stroke spreads the letters and their gaps" {
  expect inked(Message { words: "LT", level: 0 }.lay_out(16, 10, 2), 0) == ".######....##..."
}

test "a message may reach 150 degrees round, and no farther" {
  soar = Message { words: "SOAR" }
  expect soar.lay_out(36, 10, 1).width() == 15
  expect not soar.lay_out(36, 10, 1).is_too_wide()
  expect soar.lay_out(35, 10, 1).is_too_wide()
}

test "copies that would run together are too wide" {
  soar = Message { words: "SOAR", copies: 3 }
  expect not soar.lay_out(54, 10, 1).is_too_wide()
  expect soar.lay_out(51, 10, 1).is_too_wide()
}

test "the number of copies snaps, as any repeat does" {
  expect Message { words: "A", copies: 4 }.lay_out(18, 10, 1).copies() == 3
}

test "no message means no banner and no warning" {
  lettering = Message { words: " ", copies: 4 }.lay_out(8, 6, 1)
  expect not lettering.is_too_wide() and not lettering.has_banner(3)
}
