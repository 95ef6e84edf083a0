// A block alphabet in which each square is one panel.
import unicode

pub const letter_rows = 5

// An upright slice of lettering, from the bottom up. True is ink.
pub type Column = [Bool; letter_rows]

const blank_column: Column = [false; letter_rows]

// `missing` has the characters that the alphabet lacks, which are left out.
pub data Spelling { columns: List<Column> = [], missing: List<Text> = [] }

// Small letters become capitals, accents are dropped, and any run of spaces counts as one.
pub fn spell(text: Str) -> Spelling {
  var spelling = Spelling {}
  for word in unicode.words(unicode.upper(text)) {
    var gap = 3
    for character in unicode.graphemes(word) {
      if glyph_for(character) is some(picture) {
        spelling.add(picture, gap)
        gap = 1
      }

      lost = lost_part(character)
      if not lost.is_empty() and not spelling.missing.has(lost) { spelling.missing.push(lost) }
    }
  }

  spelling
}

fn Spelling.add(edit self, picture: Str, gap: Size) {
  if not @columns.is_empty() { @columns.grow_by(gap, blank_column) }
  lines = picture.split(' ').list().reversed()
  for x in 0..lines[0].size {
    var column = blank_column
    for y, line in lines { column[y] = line[x] == '#' }
    @columns.push(column)
  }
}

fn glyph_for(character: Str) -> Literal? {
  for base in unicode.nfd(character).chars { return glyph(base) }

  none
}

// What isn't drawn of a character, apart from accents and what takes no room. That's nothing of É,
// all of Ø, and the flame of a burning heart.
fn lost_part(character: Str) -> Text {
  var lost = "", is_base = true
  for part in unicode.nfd(character).chars {
    is_drawn = is_base and glyph(part) is not none
    if not lost.is_empty() or not (is_drawn or is_never_missed(part)) { lost.push_char(part) }
    is_base = false
  }

  // However it was typed, one character has one name.
  unicode.nfc(unicode.split_suffix_where(lost, unicode.is_default_ignorable).0)
}

fn is_never_missed(part: Char) -> Bool {
  is_accent = unicode.mark_category(part) is some(:nonspacing_mark | :enclosing_mark)
  is_accent or unicode.is_default_ignorable(part)
}

// Each picture has five lines, from the top down.
table glyph(character: Char) -> Literal? {
  'A'         => "### #.# ### #.# #.#"
  'B'         => "##. #.# ##. #.# ##."
  'C'         => "### #.. #.. #.. ###"
  'D'         => "##. #.# #.# #.# ##."
  'E'         => "### #.. ##. #.. ###"
  'F'         => "### #.. ##. #.. #.."
  'G'         => "#### #... #.## #..# ####"
  'H'         => "#.# #.# ### #.# #.#"
  'I'         => "### .#. .#. .#. ###"
  'J'         => "..# ..# ..# #.# ###"
  'K'         => "#.# #.# ##. #.# #.#"
  'L'         => "#.. #.. #.. #.. ###"
  'M'         => "#...# ##.## #.#.# #...# #...#"
  'N'         => "#..# ##.# #.## #..# #..#"
  'O'         => "### #.# #.# #.# ###"
  'P'         => "### #.# ### #.. #.."
  'Q'         => "###. #.#. #.#. #.#. ####"
  'R'         => "##. #.# ##. #.# #.#"
  'S'         => "### #.. ### ..# ###"
  'T'         => "### .#. .#. .#. .#."
  'U'         => "#.# #.# #.# #.# ###"
  'V'         => "#.# #.# #.# #.# .#."
  'W'         => "#...# #...# #.#.# ##.## #...#"
  'X'         => "#.# #.# .#. #.# #.#"
  'Y'         => "#.# #.# ### .#. .#."
  'Z'         => "### ..# .#. #.. ###"
  '0'         => "### #.# #.# #.# ###"
  '1'         => ".#. ##. .#. .#. ###"
  '2'         => "### ..# ### #.. ###"
  '3'         => "### ..# .## ..# ###"
  '4'         => "#.# #.# ### ..# ..#"
  '5'         => "### #.. ##. ..# ##."
  '6'         => "### #.. ### #.# ###"
  '7'         => "### ..# ..# .#. .#."
  '8'         => "### #.# ### #.# ###"
  '9'         => "### #.# ### ..# ###"
  '!'         => "# # # . #"
  '?'         => "### ..# .#. ... .#."
  '.'         => ". . . . #"
  ','         => ".. .. .. .# #."
  ':'         => ". # . # ."
  '\'' or '’' => "# # . . ."
  '-'         => ".. .. ## .. .."
  '+'         => "... .#. ### .#. ..."
  '&'         => ".#.. #.#. .#.. #.## .##."
  '♥' or '❤'  => ".#.#. ##### ##### .###. ..#.."
  else        => none
}
