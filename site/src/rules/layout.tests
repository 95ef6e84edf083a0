import ../helpers { example, in_strips, plan_of, shopping_for }
import ./cutting { cap_tissue }
import ./design { Design }
import ./form { Form }
import ./grid { Panel }
import ./plan { box_of }
import ./stencil { Extent }

// The tissues other than `except`, with their sheets.
fn bought(design: Design, except: List<Tissue> = []) -> Text {
  shopping = shopping_for(design)
  wanted = Tissue.all.filter(tissue => shopping.sheets_of(tissue) > 0 and not except.has(tissue))
  wanted.map(tissue => "{tissue.label} {shopping.sheets_of(tissue)}").join(", ")
}

// Each cutout comes as often as it's cut.
fn cut_from(stacks: [Stack]) -> List<Cutout> {
  stacks.flat_map(stack => {
    stack.layout.cutouts.flat_map(placed => List.filled(stack.sheets, placed.cutout))
  })
}

fn tissues_with_cap(design: Design) -> List<Tissue> {
  stacks = shopping_for(design).stacks
  stacks.flat_map(stack => {
    cut_from([stack]).filter(cutout => cutout.form == :cap).map(_ => stack.layout.tissue)
  })
}

test "Lantern's strips take a sheet of each tissue, and the cap is on the Ivory one" {
  design = in_strips("Lantern")
  expect bought(design) == "Coral 1, Orange 1, Lemon 1, Violet 1, Magenta 1, Ivory 1"
  ivory = cut_from(shopping_for(design).stacks.filter(stack => stack.layout.tissue == :ivory))
  expect ivory.size == 17 and ivory.count(cutout => cutout.form.label() == "L–M") == 16
  expect tissues_with_cap(design) == [:ivory]
}

test "Fiesta's panels take a sheet of each of the spiral's tissues" {
  design = example("Fiesta")
  expect bought(design, except: [:navy])
    == "Cherry 1, Orange 1, Lemon 1, Lime 1, Teal 1, Violet 1, Ivory 2"
  expect shopping_for(design).sheets_of(:navy) <= 4
  expect tissues_with_cap(design) == [:violet]
}

test "on sheets 30 long, its strips take two" {
  design = in_strips("Fiesta", length_cm: 30)
  expect bought(design, except: [:navy, :ivory])
    == "Cherry 2, Orange 2, Lemon 2, Lime 2, Teal 2, Violet 2"
  expect shopping_for(design).sheets_of(:ivory) <= 4 and shopping_for(design).sheets_of(:navy) <= 9
}

test "one painted panel takes a sheet of its own" {
  var design = in_strips("Sweetheart")
  expect bought(design) == "Cherry 1, Magenta 2, Rose 2, Ivory 2"
  design.patches[Panel { row: 2, segment: 0 }] = :black
  expect bought(design) == "Cherry 1, Magenta 2, Rose 2, Ivory 2, Black 1"
}

test "eight whole segments take three sheets, of which two are stacked" {
  design = Design { ..in_strips("First flight"), layers: [] }
  expect bought(design) == "Ivory 3" and tissues_with_cap(design) == [:ivory]
  expect shopping_for(design).stacks.map(stack => stack.sheets) == [2, 1]
}

fn misfits_of(design: Design) -> List<Text> {
  shopping_for(design).misfits
    .map(lot => {
      Cutout { tissue, box, .. } = lot.cutout
      "{lot.count()} {tissue.label} {lot.cutout.form.label()} {box.width}x{box.height}"
    })
    .sorted()
}

test "panels that fit no sheet are set aside" {
  tall = Design { ..example("First flight"), height_cm: 150 }
  expect misfits_of(tall) == ["Cherry", "Cobalt", "Ivory", "Lemon"].flat_map(name => {
    ["2 {name} C 522x413", "2 {name} D 527x436"]
  })

  expect cut_from(shopping_for(tall).stacks).size == 32 + 1

  wider = shopping_for(Design { ..tall, sheet: SheetSize { width_cm: 55 } })
  expect wider.misfits.is_empty() and Tissue.all.all(tissue => wider.sheets_of(tissue) <= 7)
  expect misfits_of(Design { ..tall, layers: [], cuts_strips: true })
    == ["8 Ivory C 522x413", "8 Ivory D 527x436"]
}

// How many sheets these boxes take if they're laid longest first, then widest, in lines.
fn sheets_in_lines(boxes: [Extent], sheet: SheetSize) -> Int {
  var lines = List<List<Extent>>()
  for box in boxes.sorted_by(it => (it.height, it.width)).reversed() {
    if lines.last() is some(line) and line.sum(it => it.width) + box.width <= sheet.width_cm * 10 {
      lines[lines.size - 1].push(box)
    } else {
      lines.push([box])
    }
  }

  var sheets = 0, room = 0
  for line in lines {
    if line[0].height > room { (sheets, room) = (sheets + 1, sheet.length_cm * 10) }
    room -= line[0].height
  }

  sheets
}

test "any design's tissue is enough, and no more than lines of its boxes take" (design: Design) {
  set_time_limit(2m)
  plan = plan_of(design)
  (width, length) = (design.sheet.width_cm * 10, design.sheet.length_cm * 10)

  // These are gathered from the segments, without the cutting list.
  cap_box = cutting_box(cap_outline(plan.balloon.envelope))
  var all: List<Cutout> = [Cutout { tissue: cap_tissue(plan.balloon), form: :cap, box: cap_box }]
  for segment in 0..design.segments {
    for run in plan.pieces_of(segment) {
      tissue = plan.balloon.tissues[run.last][segment]
      all.push(Cutout { tissue, form: :piece(run), box: box_of(plan.flat, run) })
    }
  }

  shopping = Shopping(cutting_list(plan), design.sheet)
  fitting = all.filter(it => it.box.width <= width and it.box.height <= length)
  expect names_of(cut_from(shopping.stacks)) == names_of(fitting)
  expect shopping.misfits.sum(lot => lot.count()) == all.size - fitting.size
  expect not shopping.misfits.any(lot => lot.cutout.form.is_strip())
  for tissue in Tissue.all {
    boxes = fitting.filter(it => it.tissue == tissue).map(it => it.box)
    expect shopping.sheets_of(tissue) <= sheets_in_lines(boxes, design.sheet)
    expect shopping.sheets_of(tissue) * width * length >= boxes.sum(box => box.width * box.height)
  }
}

fn names_of(cutouts: [Cutout]) -> List<Text> {
  cutouts.map(it => "{it.tissue.label} {it.form.label()} {it.box.width} {it.box.height}").sorted()
}

test "boxes may touch each other, and the sheet's edges" {
  cutout = Cutout { tissue: :teal, form: Form.single(0), box: Extent { width: 100, height: 150 } }
  layouts =
    lay_out([Lot { cutout, segments: [0, 1, 2, 3, 4] }], SheetSize { width_cm: 20, length_cm: 30 })
  expect layouts.map(layout => layout.cutouts.map(placed => "{placed.x},{placed.y}").join(" "))
    == ["0,0 100,0 0,150 100,150", "0,0"]
}
