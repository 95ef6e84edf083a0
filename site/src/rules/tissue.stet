// The colors of tissue paper. Each has a symbol, as a thread does on a cross-stitch chart, so that
// a pattern can be read in black and white.
import colors { Color }
import json { Json }
import palette

pub table Tissue | label: Str | symbol: Str | hex: Literal {
  cherry         | "Cherry"   | "●"         | "#d92b3a"
  coral          | "Coral"    | "◆"         | "#f4664f"
  orange         | "Orange"   | "▲"         | "#f7931e"
  lemon          | "Lemon"    | "○"         | "#ffd530"
  lime           | "Lime"     | "△"         | "#9ccc3c"
  forest         | "Forest"   | "♣"         | "#1d7f4c"
  teal           | "Teal"     | "≈"         | "#14a5a3"
  sky            | "Sky"      | "□"         | "#7cc8f0"
  cobalt         | "Cobalt"   | "▼"         | "#2063cf"
  navy           | "Navy"     | "■"         | "#1c2a5e"
  violet         | "Violet"   | "★"         | "#7445b8"
  magenta        | "Magenta"  | "+"         | "#cf2f8a"
  rose           | "Rose"     | "◇"         | "#f9b1c5"
  ivory          | "Ivory"    | "·"         | "#fff7e4"
  silver         | "Silver"   | "/"         | "#b4b9c2"
  black          | "Black"    | "×"         | "#222126"
}

Tissue is Json

pub fn Tissue.color(self) -> Color { colors.parse(@hex) else panic("{@hex} isn't a color") }

// A tissue that shows clearly on this one.
pub fn Tissue.contrasting(self) -> Tissue {
  on_dark = palette.contrast(@color(), Tissue.navy.color())
  if on_dark > palette.contrast(@color(), Tissue.ivory.color()) { :navy } else { :ivory }
}

pub const min_sheet_cm = 20
pub const max_sheet_cm = 150
pub type SheetCm = Int where min_sheet_cm <= it <= max_sheet_cm

// The size of the sheets that tissue is bought in. The grain runs along their length.
pub data SheetSize { width_cm: SheetCm = 50, length_cm: SheetCm = 75 }
SheetSize is Json

test "no two tissues look alike, in color or in black and white" {
  expect Set.of(Tissue.all.map(tissue => tissue.color().rgba)).size == Tissue.all.size
  expect Set.of(Tissue.all.map(tissue => "{tissue.symbol}")).size == Tissue.all.size
}
