// Lays the pieces and the cap out on sheets of tissue, which says how many sheets to buy.
import ./cutting { Lot, cap_tissue, cutting_list }
import ./grid { Run }
import ./plan { Plan, box_of, fits }
import ./stencil { Extent, cutting_box }
import ./template { cap_outline }
import ./tissue { SheetSize, Tissue }

// A piece, or the cap, which has no rows.
pub data Cutout { tissue: Tissue, rows: Run?, box: Extent }

pub fn Cutout.label(self) -> Text {
  if @rows is some(run) { run.label() } else { "Cap" }
}

pub data Batch { cutout: Cutout, count: Size }

// The cap is in no count of panels.
fn Batch.panel_count(self) -> Int {
  if @cutout.rows is some(run) { @count * run.row_count() } else { 0 }
}

// The corner of the cutout's box is this many millimeters across and down its sheet.
pub data Place { cutout: Cutout, x: Int, y: Int }

pub data Layout { tissue: Tissue, places: List<Place> }

// Sheets that have the same layout are stacked, and cut together.
pub data Stack { layout: Layout, sheets: Size }

// There's a batch for each line of the cutting list.
fn batches(plan: Plan) -> List<Batch> {
  spec lots = cutting_list(plan)
  claim result.size == lots.size + 1
  claim every i, lot in lots {
    cutout = result[i].cutout
    cutout.tissue == lot.tissue
      and cutout.rows == lot.rows
      and cutout.box == box_of(plan.flat, lot.rows)
      and result[i].count == lot.segments.size
      and result[i].panel_count() == lot.panel_count()
  }

  claim result[lots.size].count == 1 and result[lots.size].cutout.rows is none
  claim result[lots.size].panel_count() == 0
  claim result[lots.size].cutout.tissue == cap_tissue(plan.balloon)
  claim result[lots.size].cutout.box == cutting_box(cap_outline(plan.balloon.envelope))

  box = cutting_box(cap_outline(plan.balloon.envelope))
  cap = Batch { cutout: Cutout { tissue: cap_tissue(plan.balloon), rows: none, box }, count: 1 }
  cutting_list(plan).map(lot => batch_of(lot, plan)) + [cap]
}

fn batch_of(lot: Lot, plan: Plan) -> Batch {
  cutout = Cutout { tissue: lot.tissue, rows: lot.rows, box: box_of(plan.flat, lot.rows) }
  Batch { cutout, count: lot.segments.size }
}

spec fn times_wanted(wanted: [Batch], cutout: Cutout) -> Int {
  wanted.sum(batch => if batch.cutout == cutout { batch.count } else { 0 })
}

spec fn times_on(layout: Layout, cutout: Cutout) -> Int {
  layout.places.count(place => place.cutout == cutout)
}

spec fn times_laid(layouts: [Layout], cutout: Cutout) -> Int {
  layouts.sum(layout => times_on(layout, cutout))
}

spec fn are_distinct(stacks: [Stack]) -> Bool {
  every later, stack in stacks {
    every earlier in 0..later { stacks[earlier].layout != stack.layout }
  }
}

spec fn times_cut(stacks: [Stack], cutout: Cutout) -> Int {
  stacks.sum(stack => stack.sheets * times_on(stack.layout, cutout))
}

spec fn are_apart(one: Place, other: Place) -> Bool {
  one.x + one.cutout.box.width <= other.x
    or other.x + other.cutout.box.width <= one.x
    or one.y + one.cutout.box.height <= other.y
    or other.y + other.cutout.box.height <= one.y
}

// The sheet isn't wasted, and each box is on its own tissue, wholly on the sheet and clear of the
// rest.
spec fn can_be_cut(layout: Layout, sheet: SheetSize) -> Bool {
  layout.places.size > 0 and every later, place in layout.places {
    place.cutout.tissue == layout.tissue
      and 0 <= place.x <= 10 * sheet.width_cm - place.cutout.box.width
      and 0 <= place.y <= 10 * sheet.length_cm - place.cutout.box.height
      and every earlier in 0..later { are_apart(layout.places[earlier], place) }
  }
}

// `misfits` are too large for any sheet, and so are in no stack.
pub data Shopping { stacks: List<Stack>, misfits: List<Batch> }

pub fn Shopping.new(plan: Plan) -> Shopping {
  // All that's in the cutting list is laid out exactly once if it fits, and warned of if it
  // doesn't.
  spec listed = batches(plan)
  claim every cutout: Cutout {
    wanted = times_wanted(listed, cutout)
    times_cut(result.stacks, cutout) == if fits(cutout.box, plan.sheet) { wanted } else { 0 }
  }

  claim result.misfits == listed.filter(batch => not fits(batch.cutout.box, plan.sheet))
  claim every stack in result.stacks { stack.sheets > 0 and can_be_cut(stack.layout, plan.sheet) }

  // The tissue is never called enough while anything in the cutting list is left without.
  claim if result.is_enough() {
    every cutout: Cutout {
      times_cut(result.stacks, cutout) == times_wanted(listed, cutout)
    }
  }

  // It's called too little only if something fits no sheet, and just that is said to be left out.
  claim result.is_enough() == (listed.count(batch => not fits(batch.cutout.box, plan.sheet)) == 0)
  claim result.panels_left_out()
    == listed.sum(batch => if fits(batch.cutout.box, plan.sheet) { 0 } else { batch.panel_count() })
  claim result.leaves_out_cap()
    == not fits(cutting_box(cap_outline(plan.balloon.envelope)), plan.sheet)

  // No layout is drawn twice.
  claim are_distinct(result.stacks)

  all = batches(plan)
  Shopping {
    stacks: stacked(lay_out(longest_first(all), plan.sheet)),
    misfits: all.filter(batch => not fits(batch.cutout.box, plan.sheet)),
  }
}

fn longest_first(all: [Batch]) -> List<Batch> {
  all.sorted_by(it => (Int(it.cutout.tissue), -it.cutout.box.height, -it.cutout.box.width))
}

// Returns a layout for each sheet.
fn lay_out(wanted: [Batch], sheet: SheetSize) -> List<Layout> {
  claim every layout in result { can_be_cut(layout, sheet) }
  claim every cutout: Cutout {
    times_laid(result, cutout)
      == if fits(cutout.box, sheet) { times_wanted(wanted, cutout) } else { 0 }
  }

  var packer = Packer { sheet }
  for batch in wanted {
    if not fits(batch.cutout.box, sheet) { continue }
    spec before = packer.layouts
    for added in 0..batch.count {
      invariant every cutout: Cutout {
        times_laid(packer.layouts, cutout)
          == times_laid(before, cutout) + if cutout == batch.cutout { added } else { 0 }
      }

      packer.add(batch.cutout)
    }
  }

  packer.layouts
}

// Boxes go in lines across one sheet after another. The last line lies between `top` and `bottom`,
// and is filled as far as `x`.
type Packer {
  sheet: SheetSize,
  layouts: List<Layout> = [],
  x: Int = 0,
  top: Int = 0,
  bottom: Int = 0,
}
  claim 0 <= @x and 0 <= @top <= @bottom
  claim every layout in @layouts { can_be_cut(layout, @sheet) }

  // Each box on the last sheet is above that line, or in the part of it that's filled.
  claim if @layouts.last() is some(layout) {
    every place in layout.places {
      (right, low) = (place.x + place.cutout.box.width, place.y + place.cutout.box.height)
      low <= @top or (low <= @bottom and right <= @x)
    }
  }

fn Packer.add(edit self, cutout: Cutout) {
  proved require fits(cutout.box, @sheet)
  claim @sheet == old @sheet
  claim every other: Cutout {
    times_laid(@layouts, other)
      == times_laid(old @layouts, other) + if other == cutout { 1 } else { 0 }
  }

  if @x + cutout.box.width > 10 * @sheet.width_cm { (@x, @top) = (0, @bottom) }
  if @layouts.last()?.tissue != cutout.tissue or @top + cutout.box.height > 10 * @sheet.length_cm {
    @layouts.push(Layout { tissue: cutout.tissue, places: [] })
    (@x, @top, @bottom) = (0, 0, 0)
  }

  @layouts[@layouts.size - 1].places.push(Place { cutout, x: @x, y: @top })
  @x += cutout.box.width
  @bottom = max(@bottom, @top + cutout.box.height)
}

fn stacked(layouts: [Layout]) -> List<Stack> {
  claim every cutout: Cutout { times_cut(result, cutout) == times_laid(layouts, cutout) }
  claim every stack in result { stack.sheets > 0 and layouts.has(stack.layout) }
  claim are_distinct(result)

  var stacks = List<Stack>()
  for layout in layouts {
    if stacks.find_last_where(stack => stack.layout == layout) is some(at) {
      stacks[at].sheets += 1
    } else {
      stacks.push(Stack { layout, sheets: 1 })
    }
  }

  stacks
}

pub fn Shopping.sheets_of(self, tissue: Tissue) -> Int {
  claim result == @stacks.filter(stack => stack.layout.tissue == tissue).sum(stack => stack.sheets)

  @stacks.sum(stack => if stack.layout.tissue == tissue { stack.sheets } else { 0 })
}

pub fn Shopping.is_enough(self) -> Bool { @misfits.is_empty() }
pub fn Shopping.leaves_out_cap(self) -> Bool { @misfits.any(batch => batch.cutout.rows is none) }

pub fn Shopping.panels_left_out(self) -> Int { @misfits.sum(batch => batch.panel_count()) }
