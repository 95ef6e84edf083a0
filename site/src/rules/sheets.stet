// Arranges the stencils on sheets of paper, at their true size.
import ./stencil { Extent }

// In millimeters, this is the area that both A4 and US Letter can print under a heading.
pub const sheet_width = 180
pub const sheet_height = 222

const gap = 4

// `stencil` is an index into the stencils, and `x` and `y` are where the corner of its box goes.
pub data Placement { stencil: Size, x: Int, y: Int }

// A stencil that's too large for a sheet is spread over a grid of them, to be taped together.
pub data Tile { column: Int, line: Int, columns: Int, lines: Int }

pub data Sheet { placements: List<Placement> = [], tile: Tile? = none }

// Stencils go in order, in lines, as words do on a page.
pub fn arrange(boxes: [Extent]) -> List<Sheet> {
  var sheets = List<Sheet>(), x = 0, y = sheet_height, line_height = 0
  for stencil, box in boxes {
    if box.width > sheet_width or box.height > sheet_height {
      sheets.append(tiles(stencil, box))
      y = sheet_height
      continue
    }

    if x + box.width > sheet_width { (x, y, line_height) = (0, y + line_height + gap, 0) }
    if y + box.height > sheet_height {
      sheets.push(Sheet {})
      (x, y, line_height) = (0, 0, 0)
    }

    sheets[sheets.size - 1].placements.push(Placement { stencil, x, y })
    x += box.width + gap
    line_height = max(line_height, box.height)
  }

  sheets
}

// The stencil is centered on the grid, so that no sheet has only a sliver of it.
fn tiles(stencil: Size, box: Extent) -> List<Sheet> {
  (columns, lines) = (box.width.ceil_div(sheet_width), box.height.ceil_div(sheet_height))
  left = (columns * sheet_width - box.width) / 2
  top = (lines * sheet_height - box.height) / 2
  List.filled_by(columns * lines, i => {
    tile = Tile { column: i % columns, line: i / columns, columns, lines }
    (x, y) = (left - tile.column * sheet_width, top - tile.line * sheet_height)
    Sheet { placements: [Placement { stencil, x, y }], tile }
  })
}
