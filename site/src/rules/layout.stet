// Lays the pieces and the cap out on sheets of tissue, which says how many sheets to buy.
import ./cutting { Cutout, Lot, cutting_list }
import ./plan { Plan, fits }
import ./stencil { cutting_box }
import ./template { cap_outline }
import ./tissue { SheetSize, Tissue }

// The corner of the cutout's box is this many millimeters across and down its sheet.
pub data PlacedCutout { cutout: Cutout, x: Int, y: Int }

pub data Layout { tissue: Tissue, cutouts: List<PlacedCutout> }

// Sheets that have the same layout are stacked, and cut together.
pub data Stack { layout: Layout, sheets: Size }

spec fn times_wanted(wanted: [Lot], cutout: Cutout) -> Int {
  wanted.sum(lot => if lot.cutout == cutout { lot.count() } else { 0 })
}

spec fn times_on(layout: Layout, cutout: Cutout) -> Int {
  layout.cutouts.count(placed => placed.cutout == cutout)
}

spec fn times_laid(layouts: [Layout], cutout: Cutout) -> Int {
  layouts.sum(layout => times_on(layout, cutout))
}

spec fn are_distinct(stacks: [Stack]) -> Bool {
  every later, stack in stacks {
    every earlier in 0..later { stacks[earlier].layout != stack.layout }
  }
}

spec fn times_cut(stacks: [Stack], cutout: Cutout) -> Int {
  stacks.sum(stack => stack.sheets * times_on(stack.layout, cutout))
}

spec fn are_apart(one: PlacedCutout, other: PlacedCutout) -> Bool {
  one.x + one.cutout.box.width <= other.x
    or other.x + other.cutout.box.width <= one.x
    or one.y + one.cutout.box.height <= other.y
    or other.y + other.cutout.box.height <= one.y
}

// The sheet isn't wasted, and each box is on its own tissue, wholly on the sheet and clear of the
// rest.
spec fn can_be_cut(layout: Layout, sheet: SheetSize) -> Bool {
  layout.cutouts.size > 0 and every later, placed in layout.cutouts {
    placed.cutout.tissue == layout.tissue
      and 0 <= placed.x <= 10 * sheet.width_cm - placed.cutout.box.width
      and 0 <= placed.y <= 10 * sheet.length_cm - placed.cutout.box.height
      and every earlier in 0..later { are_apart(layout.cutouts[earlier], placed) }
  }
}

// `misfits` are too large for any sheet, and so are in no stack.
pub data Shopping { stacks: List<Stack>, misfits: List<Lot> }

pub fn Shopping.new(listed: [Lot], sheet: SheetSize) -> Shopping {
  // All that's in the cutting list is laid out exactly once if it fits, and warned of if it
  // doesn't.
  claim every cutout: Cutout {
    wanted = times_wanted(listed, cutout)
    times_cut(result.stacks, cutout) == if fits(cutout.box, sheet) { wanted } else { 0 }
  }

  claim result.misfits == listed.filter(lot => not fits(lot.cutout.box, sheet))
  claim every stack in result.stacks { stack.sheets > 0 and can_be_cut(stack.layout, sheet) }

  // The tissue is never called enough while anything in the cutting list is left without.
  claim if result.is_enough() {
    every cutout: Cutout {
      times_cut(result.stacks, cutout) == times_wanted(listed, cutout)
    }
  }

  // It's called too little only if something fits no sheet, and just that is said to be left out.
  claim result.is_enough() == (listed.count(lot => not fits(lot.cutout.box, sheet)) == 0)
  claim result.panels_left_out()
    == listed.sum(lot => if fits(lot.cutout.box, sheet) { 0 } else { lot.panel_count() })
  claim result.leaves_out_cap()
    == listed.any(lot => lot.cutout.form == :cap and not fits(lot.cutout.box, sheet))

  // No layout is drawn twice.
  claim are_distinct(result.stacks)

  Shopping {
    stacks: stacked(lay_out(longest_first(listed), sheet)),
    misfits: listed.filter(lot => not fits(lot.cutout.box, sheet)),
  }
}

// So with a balloon's own cutting list, that goes by the size of its cap.
pub proof fn leaves_out_only_a_cap_too_large(plan: Plan) {
  claim if cutting_list(plan) returns lots {
    if Shopping(lots, plan.sheet) returns shopping {
      if cutting_box(cap_outline(plan.balloon.envelope)) returns box {
        shopping.leaves_out_cap() == not fits(box, plan.sheet)
      }
    }
  }
}

fn longest_first(lots: [Lot]) -> List<Lot> {
  lots.sorted_by(it => (Int(it.cutout.tissue), -it.cutout.box.height, -it.cutout.box.width))
}

// Returns a layout for each sheet.
fn lay_out(wanted: [Lot], sheet: SheetSize) -> List<Layout> {
  claim every layout in result { can_be_cut(layout, sheet) }
  claim every cutout: Cutout {
    times_laid(result, cutout)
      == if fits(cutout.box, sheet) { times_wanted(wanted, cutout) } else { 0 }
  }

  var packer = Packer { sheet }
  for lot in wanted {
    if not fits(lot.cutout.box, sheet) { continue }
    spec before = packer.layouts
    for added in 0..lot.count() {
      invariant every cutout: Cutout {
        times_laid(packer.layouts, cutout)
          == times_laid(before, cutout) + if cutout == lot.cutout { added } else { 0 }
      }

      packer.add(lot.cutout)
    }
  }

  packer.layouts
}

// Boxes go in lines across one sheet after another. The last line lies between `top` and `bottom`,
// and is filled as far as `x`.
type Packer {
  sheet: SheetSize,
  layouts: List<Layout> = [],
  x: Int = 0,
  top: Int = 0,
  bottom: Int = 0,
}
  claim 0 <= @x and 0 <= @top <= @bottom
  claim every layout in @layouts { can_be_cut(layout, @sheet) }

  // Each box on the last sheet is above that line, or in the part of it that's filled.
  claim if @layouts.last() is some(layout) {
    every placed in layout.cutouts {
      (right, low) = (placed.x + placed.cutout.box.width, placed.y + placed.cutout.box.height)
      low <= @top or (low <= @bottom and right <= @x)
    }
  }

fn Packer.add(edit self, cutout: Cutout) {
  proved require fits(cutout.box, @sheet)
  claim @sheet == old @sheet
  claim every other: Cutout {
    times_laid(@layouts, other)
      == times_laid(old @layouts, other) + if other == cutout { 1 } else { 0 }
  }

  if @x + cutout.box.width > 10 * @sheet.width_cm { (@x, @top) = (0, @bottom) }
  if @layouts.last()?.tissue != cutout.tissue or @top + cutout.box.height > 10 * @sheet.length_cm {
    @layouts.push(Layout { tissue: cutout.tissue, cutouts: [] })
    (@x, @top, @bottom) = (0, 0, 0)
  }

  @layouts[@layouts.size - 1].cutouts.push(PlacedCutout { cutout, x: @x, y: @top })
  @x += cutout.box.width
  @bottom = max(@bottom, @top + cutout.box.height)
}

fn stacked(layouts: [Layout]) -> List<Stack> {
  claim every cutout: Cutout { times_cut(result, cutout) == times_laid(layouts, cutout) }
  claim every stack in result { stack.sheets > 0 and layouts.has(stack.layout) }
  claim are_distinct(result)

  var stacks = List<Stack>()
  for layout in layouts {
    if stacks.find_last_where(stack => stack.layout == layout) is some(at) {
      stacks[at].sheets += 1
    } else {
      stacks.push(Stack { layout, sheets: 1 })
    }
  }

  stacks
}

pub fn Shopping.sheets_of(self, tissue: Tissue) -> Int {
  claim result == @stacks.filter(stack => stack.layout.tissue == tissue).sum(stack => stack.sheets)

  @stacks.sum(stack => if stack.layout.tissue == tissue { stack.sheets } else { 0 })
}

pub fn Shopping.is_enough(self) -> Bool { @misfits.is_empty() }
pub fn Shopping.leaves_out_cap(self) -> Bool { @misfits.any(lot => lot.cutout.form == :cap) }

pub fn Shopping.panels_left_out(self) -> Int { @misfits.sum(lot => lot.panel_count()) }
