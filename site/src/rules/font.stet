// A block alphabet in which each square is one panel.
import unicode

pub const letter_rows = 5

// An upright slice of lettering, from the bottom up. True is ink.
pub type Column = [Bool; letter_rows]

const blank_column: Column = [false; letter_rows]

// `missing` has the characters that the alphabet lacks, which are left out.
pub data Spelling { columns: List<Column> = [], missing: List<Text> = [] }

// Small letters become capitals, accents are dropped, and any run of spaces counts as one.
pub fn spell(text: Str) -> Spelling {
  var spelling = Spelling {}
  for word in unicode.words(unicode.upper(text)) {
    var gap = 3
    for character in unicode.graphemes(word) {
      if glyph_for(character) is some(picture) {
        spelling.add(picture, gap)
        gap = 1
      } else if not spelling.missing.has(character) {
        spelling.missing.push(character)
      }
    }
  }

  spelling
}

fn Spelling.add(edit self, picture: Str, gap: Size) {
  if not @columns.is_empty() { @columns.grow_by(gap, blank_column) }
  lines = picture.split(' ').list().reversed()
  for x in 0..lines[0].size {
    var column = blank_column
    for y, line in lines { column[y] = line[x] == '#' }
    @columns.push(column)
  }
}

fn glyph_for(character: Str) -> Literal? {
  for base in unicode.nfd(character).chars { return glyph(base) }

  none
}

// Each picture has five lines, from the top down.
table glyph(character: Char) -> Literal? {
  'A'         => "### #.# ### #.# #.#"
  'B'         => "##. #.# ##. #.# ##."
  'C'         => "### #.. #.. #.. ###"
  'D'         => "##. #.# #.# #.# ##."
  'E'         => "### #.. ##. #.. ###"
  'F'         => "### #.. ##. #.. #.."
  'G'         => "#### #... #.## #..# ####"
  'H'         => "#.# #.# ### #.# #.#"
  'I'         => "### .#. .#. .#. ###"
  'J'         => "..# ..# ..# #.# ###"
  'K'         => "#.# #.# ##. #.# #.#"
  'L'         => "#.. #.. #.. #.. ###"
  'M'         => "#...# ##.## #.#.# #...# #...#"
  'N'         => "#..# ##.# #.## #..# #..#"
  'O'         => "### #.# #.# #.# ###"
  'P'         => "### #.# ### #.. #.."
  'Q'         => "###. #.#. #.#. #.#. ####"
  'R'         => "##. #.# ##. #.# #.#"
  'S'         => "### #.. ### ..# ###"
  'T'         => "### .#. .#. .#. .#."
  'U'         => "#.# #.# #.# #.# ###"
  'V'         => "#.# #.# #.# #.# .#."
  'W'         => "#...# #...# #.#.# ##.## #...#"
  'X'         => "#.# #.# .#. #.# #.#"
  'Y'         => "#.# #.# ### .#. .#."
  'Z'         => "### ..# .#. #.. ###"
  '0'         => "### #.# #.# #.# ###"
  '1'         => ".#. ##. .#. .#. ###"
  '2'         => "### ..# ### #.. ###"
  '3'         => "### ..# .## ..# ###"
  '4'         => "#.# #.# ### ..# ..#"
  '5'         => "### #.. ##. ..# ##."
  '6'         => "### #.. ### #.# ###"
  '7'         => "### ..# ..# .#. .#."
  '8'         => "### #.# ### #.# ###"
  '9'         => "### #.# ### ..# ###"
  '!'         => "# # # . #"
  '?'         => "### ..# .#. ... .#."
  '.'         => ". . . . #"
  ','         => ".. .. .. .# #."
  ':'         => ". # . # ."
  '\'' or '’' => "# # . . ."
  '-'         => ".. .. ## .. .."
  '+'         => "... .#. ### .#. ..."
  '&'         => ".#.. #.#. .#.. #.## .##."
  '♥' or '❤'  => ".#.#. ##### ##### .###. ..#.."
  else        => none
}
