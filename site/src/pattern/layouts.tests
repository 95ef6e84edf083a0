import test_tabs { BoundingBox, css }
import ../helpers { example, in_strips, millimeters, names_laid_out, open_printout, shopping_for }
import ../rules/design { Design }
import ../rules/shape { Shape }
import ../rules/tissue { SheetSize }

with test_tabs

test "identical sheets are drawn once, with how many to stack" {
  set_time_limit(2m)
  tab = open_printout(Design { ..in_strips("First flight"), layers: [] })
  expect tab.texts(css(".layout figcaption"))
    == ["· Ivory, sheets 1–2 Stack 2. Scale 1:10.", "· Ivory, sheet 3 One sheet. Scale 1:10."]
  expect tab.texts(css(".layout text")) == ["A–F", "A–F", "A–F", "A–F", "A–F", "Cap"]
}

test "a layout is drawn larger than 1:10 if the cap's name needs that" {
  set_time_limit(2m)
  sheet = SheetSize { width_cm: 100 }
  tab = open_printout(Design { ..in_strips("First flight"), height_cm: 30, layers: [], sheet })
  expect tab.texts(css(".total")) == ["Buy 1 sheet in all, 100 cm wide by 75 cm long."]
  expect tab.texts(css(".layout figcaption")) == ["· Ivory, sheet 1 One sheet. Scale 1:8."]
  expect tab.count(css(".boxes rect")) == 9
  expect tab.texts(css(".layout text")) == List<Text>.filled(8, "A–F") + ["Cap"]
}

test "each box is printed to scale, at its place on its own tissue's sheet" {
  set_time_limit(2m)
  design = in_strips("Lantern")
  tab = open_printout(design)
  stacks = shopping_for(design).stacks
  expect tab.count(css(".layout")) == 6
  for stack in stacks {
    drawn = "[aria-label='Layout on {stack.layout.tissue.label} tissue']"
    sheet = tab.bounding_box(css("{drawn} .tissue"))
    expect millimeters(sheet.width).is_near(50.0, 0.3)
      and millimeters(sheet.height).is_near(75.0, 0.3)
    expect tab.texts(css("{drawn} text"))
      == stack.layout.cutouts.map(placed => placed.cutout.form.label())

    boxes = tab.bounding_boxes(css("{drawn} .boxes rect"))
    expect boxes.size == stack.layout.cutouts.size
    for i, placed in stack.layout.cutouts {
      for (pixels, planned) in [
        (boxes[i].x - sheet.x, placed.x),
        (boxes[i].y - sheet.y, placed.y),
        (boxes[i].width, placed.cutout.box.width),
        (boxes[i].height, placed.cutout.box.height),
      ] {
        expect millimeters(pixels).is_near(F64(planned) / 10.0, 0.3)
      }
    }
  }
}

test "what fits no sheet is in no drawing" {
  set_time_limit(2m)
  tab = open_printout(Design { ..example("First flight"), height_cm: 150 })
  expect names_laid_out(tab).sorted().join("") == "AAAAAAAABBBBBBBBCapEEEEEEEEFFFFFFFF"
}

// A line of type is a little taller than its letters are.
fn is_inside(name: BoundingBox, box: BoundingBox) -> Bool {
  box.x - 1.0 < name.x
    and name.x + name.width < box.x + box.width + 1.0
    and box.y - 1.0 < name.y
    and name.y + name.height < box.y + box.height + 1.0
}

test "the narrowest pieces on the widest sheet are each named, in type that can be read" {
  set_time_limit(3m)
  (cuts_strips, pieces) = each((false, 72 * 6), (true, 72))
  sheet = SheetSize { width_cm: 150, length_cm: 150 }
  narrow = Design { shape: Shape { width: 0 }, height_cm: 30, segments: 72, rows: 6 }
  tab = open_printout(Design { ..narrow, cuts_strips, sheet })
  expect tab.has_text(css(".layout:last-of-type figcaption"), "Part 2 of 2 across, and 1 of")
  (names, boxes) = (tab.bounding_boxes(css(".layout text")), tab.bounding_boxes(css(".boxes rect")))
  expect names.size == pieces + 1
  for name in names {
    expect millimeters(max(name.width, name.height)) > 2.5
    expect boxes.any(box => is_inside(name, box))
  }
}
