const alphabet = "ABCDEFGHIJKLMNOPQRSTUVWXYZ0123456789!?.,:'-+&♥"

fn picture(text: Str) -> List<Text> {
  columns = spell(text).columns
  List.filled_by(
    5,
    line => columns.map(column => if column[4 - line] { "#" } else { " " }).join(""),
  )
}

test "letters are one column apart, and words are three" {
  expect picture("UP 7!") == [
    "# # ###   ### #",
    "# # # #     # #",
    "# # ###     # #",
    "# # #      #   ",
    "### #      #  #",
  ]
}

test "each letter looks like itself" {
  expect picture("ABCDEFGHIJKLM") == [
    "### ##  ### ##  ### ### #### # # ###   # # # #   #   #",
    "# # # # #   # # #   #   #    # #  #    # # # #   ## ##",
    "### ##  #   # # ##  ##  # ## ###  #    # ##  #   # # #",
    "# # # # #   # # #   #   #  # # #  #  # # # # #   #   #",
    "# # ##  ### ##  ### #   #### # # ### ### # # ### #   #",
  ]
  expect picture("NOPQRSTUVWXYZ") == [
    "#  # ### ### ###  ##  ### ### # # # # #   # # # # # ###",
    "## # # # # # # #  # # #    #  # # # # #   # # # # #   #",
    "# ## # # ### # #  ##  ###  #  # # # # # # #  #  ###  # ",
    "#  # # # #   # #  # #   #  #  # # # # ## ## # #  #  #  ",
    "#  # ### #   #### # # ###  #  ###  #  #   # # #  #  ###",
  ]
}

test "so does each digit and sign" {
  expect picture("0123456789") == [
    "###  #  ### ### # # ### ### ### ### ###",
    "# # ##    #   # # # #   #     # # # # #",
    "# #  #  ###  ## ### ##  ###   # ### ###",
    "# #  #  #     #   #   # # #  #  # #   #",
    "### ### ### ###   # ##  ###  #  ### ###",
  ]
  expect picture("!?.,:'-+&♥") == [
    "# ###        #         #    # # ",
    "#   #      # #     #  # #  #####",
    "#  #           ## ###  #   #####",
    "         # #       #  # ##  ### ",
    "#  #  # #              ##    #  ",
  ]
  expect picture("’") == picture("'")
}

test "no two characters are drawn alike, apart from O and zero" {
  characters = unicode.graphemes(alphabet).list()
  var twins = List<Text>()
  for i, one in characters {
    for other in characters[i + 1..] {
      if picture(one) == picture(other) { twins.push("{one}{other}") }
    }
  }

  expect twins == ["O0"]
}

test "case, accents and extra spaces make no difference" {
  expect spell("  zoë   ❤️ ") == spell("ZOE ♥")
  expect spell("   ") == Spelling {}
}

test "a character that the alphabet lacks is reported once, and leaves no gap" {
  expect spell("🎈 H@I @") == Spelling { columns: spell("HI").columns, missing: ["🎈", "@"] }
}

test "just what is lost is reported, however it was typed" {
  expect spell("Й И\u{306}").missing == ["Й"]
  expect spell("Ø\u{200d}Ø").missing == ["Ø"]
  expect spell("A \u{301}B\u{200b}C").missing.is_empty()

  // A heart on fire is a heart that's joined to a flame.
  expect spell("❤️\u{200d}🔥") == Spelling { columns: spell("♥").columns, missing: ["🔥"] }

  // Hearts that are joined are one character, so only the first is drawn.
  expect spell("❤\u{200d}❤") == Spelling { columns: spell("♥").columns, missing: ["❤"] }
}

// Something that can be typed, what's drawn of it, and what a person would miss.
table Keystroke  | typed: Str    | drawn: Str | lost: Str {
  letter         | "a"           | "A"        | ""
  accented       | "é"           | "E"        | ""
  heart          | "❤"           | "♥"        | ""
  space          | " "           | " "        | ""
  no_break_space | "\u{a0}"      | " "        | ""
  zero_width     | "\u{200b}"    | ""         | ""
  joined_letter  | "a\u{200d}"   | "A"        | ""
  joined_slashed | "ø\u{200d}"   | ""         | "Ø"
  accent         | "e \u{301}"   | "E "       | ""
  small_slashed  | "ø"           | ""         | "Ø"
  slashed        | "Ø"           | ""         | "Ø"
  whole          | "й"           | ""         | "Й"
  in_two_parts   | "и\u{306}"    | ""         | "Й"
  flame          | "❤\u{200d}🔥" | "♥"        | "🔥"
  clinging       | "a\u{e33}"    | "A"        | "\u{e33}"
}

test "each character is drawn, or is a space or an accent, or is named once" (keys: [Keystroke]) {
  spelling = spell(keys.map(it => it.typed).join(""))
  expect spelling.columns == spell(keys.map(it => it.drawn).join("")).columns
  expect spelling.missing == Set.of(keys.map(it => "{it.lost}").filter(it => it != "")).keys()
}

test "every glyph is a rectangle of five lines" {
  for character in alphabet.chars {
    lines = (glyph(character) else "").split(' ').list()
    expect lines.size == letter_rows and lines.all(line => line.size == lines[0].size)
  }
}

test "any text begins and ends with ink" (text: Text) {
  columns = spell(text).columns
  expect columns.first() != blank_column and columns.last() != blank_column
}
