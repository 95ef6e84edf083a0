// Measures the printed page, and arranges the stencils on pages at their true size. In the code, a
// page is the printer's paper, and a sheet is tissue.
import ./stencil { Extent }

// The printed page's measures, in millimeters. One printout has to suit two papers, of which A4 is
// the narrower and US Letter the shorter.
const a4_width = 210
const letter_height = 279

// booklet.css repeats this, since the variables that the Booklet view sets can't reach `@page`.
const margin = 12

// This much is kept clear at each side and at the foot, inside the margin.
const spare = 3

// Templates and layouts are drawn in what's left, under a heading or a caption.
pub const heading_height = 30
pub const printable_width = a4_width - 2 * (margin + spare)
pub const printable_height = letter_height - 2 * margin - heading_height - spare

expect printable_width == 180 and printable_height == 222

const gap = 4

// `stencil` is an index into the stencils, and `x` and `y` are where the corner of its box goes.
pub data PlacedStencil { stencil: Size, x: Int, y: Int }

// A stencil that's too large for a page is spread over a grid of them, to be taped together.
pub data Tile { column: Int, line: Int, columns: Int, lines: Int }

pub data StencilPage { stencils: List<PlacedStencil> = [], tile: Tile? = none }

// Stencils go in order, in lines, as words do on a page.
pub fn arrange(boxes: [Extent]) -> List<StencilPage> {
  var pages = List<StencilPage>(), x = 0, y = printable_height, line_height = 0
  for stencil, box in boxes {
    if box.width > printable_width or box.height > printable_height {
      pages.append(tiles(stencil, box))
      y = printable_height
      continue
    }

    if x + box.width > printable_width { (x, y, line_height) = (0, y + line_height + gap, 0) }
    if y + box.height > printable_height {
      pages.push(StencilPage {})
      (x, y, line_height) = (0, 0, 0)
    }

    pages[pages.size - 1].stencils.push(PlacedStencil { stencil, x, y })
    x += box.width + gap
    line_height = max(line_height, box.height)
  }

  pages
}

// The stencil is centered on the grid, so that no page has only a sliver of it.
fn tiles(stencil: Size, box: Extent) -> List<StencilPage> {
  (columns, lines) = (box.width.ceil_div(printable_width), box.height.ceil_div(printable_height))
  left = (columns * printable_width - box.width) / 2
  top = (lines * printable_height - box.height) / 2
  List.filled_by(columns * lines, i => {
    tile = Tile { column: i % columns, line: i / columns, columns, lines }
    (x, y) = (left - tile.column * printable_width, top - tile.line * printable_height)
    StencilPage { stencils: [PlacedStencil { stencil, x, y }], tile }
  })
}
