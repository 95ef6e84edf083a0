import ../helpers { shopping_for }
import ./design { Design }
import ./shape { Shape }

fn check_sketches(design: Design) {
  for stack in shopping_for(design).stacks {
    drawn = sketches(stack.layout, design.sheet)
    for sketch in drawn {
      expect sketch.area.width <= 180 * sketch.shrink and sketch.area.height <= 222 * sketch.shrink
    }

    // Each box has one name in it, which is whole, and is its own.
    expect drawn.sum(sketch => sketch.names.size) == stack.layout.cutouts.size
    for placed in stack.layout.cutouts {
      box = placed.cutout.box
      own = Area { left: placed.x, top: placed.y, width: box.width, height: box.height }
      sketch =
        drawn.first_where(it => it.names.any(name => own.has(name))) else panic("a box has no name")
      name = sketch.names.first_where(it => own.has(it)) else panic("a box has no name")
      expect name.text == placed.cutout.form.label() and sketch.cutouts.has(placed)
      expect is_within(name, sketch.shrink, own) and is_within(name, sketch.shrink, sketch.area)
    }
  }
}

// A monospace character is 0.6 of its type's size across.
fn is_within(name: Name, shrink: Int, area: Area) -> Bool {
  size = type_size * F64(shrink)
  length = 0.6 * size * F64(name.text.char_count())
  (width, height) = if name.is_turned { (size, length) } else { (length, size) }
  F64(area.left) + width / 2.0 <= name.x <= F64(area.left + area.width) - width / 2.0
    and F64(area.top) + height / 2.0 <= name.y <= F64(area.top + area.height) - height / 2.0
}

test "any layout's drawings fit a page, and name each box once" (design: Design) {
  set_time_limit(2m)
  check_sketches(design)
}

test "so do those of the narrowest pieces, on the smallest and the largest sheets" {
  set_time_limit(2m)
  check_sketches(Design {
    shape: Shape { width: 0 },
    height_cm: each(30, 150),
    segments: 72,
    rows: 24,
    cuts_strips: each(false, true),
    sheet: SheetSize { width_cm: each(20, 150), length_cm: each(20, 150) },
  })
}
