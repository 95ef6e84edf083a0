// Plans the scale drawings of a sheet's layout, so that every box has a name that can be read.
import ./cutting { Cutout }
import ./layout { Layout, PlacedCutout }
import ./paper { Tile, printable_height, printable_width }
import ./tissue { SheetSize }

// In millimeters of paper, a name's type is this large, and each of its characters takes this much.
pub const type_size = 2.5
const character_width = 1.7
const character_height = 2.75

// A drawing shows this much beyond its share of the sheet, so that no name is cut off.
const overlap = 3

const most_shrink = 10

// `x` and `y` are the middle of the box.
pub data Name { text: Text, x: F64, y: F64, is_turned: Bool }

pub data Area { left: Int, top: Int, width: Int, height: Int }

// Lengths are in millimeters of tissue, of which `shrink` make one on paper. `cutouts` has every
// box that shows, but one that's in several tiles of a sheet is named in just one.
pub data Sketch {
  shrink: Int,
  tile: Tile,
  area: Area,
  cutouts: List<PlacedCutout>,
  names: List<Name>,
}

// A large sheet of small pieces doesn't fit a page, so it's drawn in tiles. Bare ones are left out.
pub fn sketches(layout: Layout, sheet: SheetSize) -> List<Sketch> {
  shrink = largest_shrink(layout)
  (width, length) = (10 * sheet.width_cm, 10 * sheet.length_cm)
  columns = width.ceil_div((printable_width - 2 * overlap) * shrink)
  lines = length.ceil_div((printable_height - 2 * overlap) * shrink)

  var found = List<Sketch>()
  for line in 0..lines {
    for column in 0..columns {
      share = Area {
        left: column * width.ceil_div(columns),
        top: line * length.ceil_div(lines),
        width: width.ceil_div(columns),
        height: length.ceil_div(lines),
      }

      if not layout.cutouts.any(placed => share.touches(placed)) { continue }
      area = share.grown_by(overlap * shrink, width, length)
      found.push(Sketch {
        shrink,
        tile: Tile { column, line, columns, lines },
        area,
        cutouts: layout.cutouts.filter(placed => area.touches(placed)),
        names: layout.cutouts
          .map(placed => name_of(placed, shrink))
          .filter(name => share.has(name)),
      })
    }
  }

  found
}

fn largest_shrink(layout: Layout) -> Int {
  var shrink = most_shrink
  for placed in layout.cutouts {
    while not has_room(placed.cutout, shrink, false) and not has_room(placed.cutout, shrink, true) {
      shrink -= 1
    }
  }

  shrink
}

fn has_room(cutout: Cutout, shrink: Int, is_turned: Bool) -> Bool {
  (width, height) = (F64(cutout.box.width), F64(cutout.box.height))
  (along, across) = if is_turned { (height, width) } else { (width, height) }
  along >= (F64(cutout.form.label().char_count()) * character_width + 0.5) * F64(shrink)
    and across >= character_height * F64(shrink)
}

fn name_of(placed: PlacedCutout, shrink: Int) -> Name {
  Name {
    text: placed.cutout.form.label(),
    x: F64(placed.x) + F64(placed.cutout.box.width) / 2.0,
    y: F64(placed.y) + F64(placed.cutout.box.height) / 2.0,
    is_turned: not has_room(placed.cutout, shrink, false),
  }
}

fn Area.has(self, name: Name) -> Bool {
  F64(@left) <= name.x < F64(@left + @width) and F64(@top) <= name.y < F64(@top + @height)
}

fn Area.touches(self, placed: PlacedCutout) -> Bool {
  @left - placed.cutout.box.width < placed.x < @left + @width
    and @top - placed.cutout.box.height < placed.y < @top + @height
}

// It stops at the edges of a sheet of this width and length.
fn Area.grown_by(self, margin: Int, width: Int, length: Int) -> Area {
  (left, top) = (max(@left - margin, 0), max(@top - margin, 0))
  (right, bottom) = (min(@left + @width + margin, width), min(@top + @height + margin, length))
  Area { left, top, width: right - left, height: bottom - top }
}
