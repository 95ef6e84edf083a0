import test_tabs { BrowserTab, TestColor, css, wait }
import ../helpers { in_strips, open_room, plan_of, saved_design }
import ../rules/balloon { Balloon }
import ../rules/design { Design }
import ../rules/layer { Layer }
import ../rules/tissue { SheetSize, Tissue }

with test_tabs

// Segments 1, 4 and 7 are cherry, the next ones lemon, and the rest cobalt. The fifth faces front.
const striped = Design {
  height_cm: 40,
  segments: 9,
  rows: 6,
  layers: [Layer { motif: :stripes, tissues: [:cherry, :lemon, :cobalt], repeats: 3 }],
}

fn hold_striped_still() -> BrowserTab {
  tab = open_room(design: striped)
  tab.click("Hold still")
  tab
}

fn tag_at(tab: BrowserTab, x: F64, y: F64) -> Text {
  tab.point_at(css("#stage"), x, y)
  wait(500ms)
  tab.texts(css("#tag"))[0]
}

test "the balloon shows its tissues, and names the panel under the pointer" {
  tab = hold_striped_still()
  expect tag_at(tab, 20.0, 300.0) == "Drag to turn"
  expect tag_at(tab, 444.0, 210.0).starts_with("D5, Lemon")
  expect tag_at(tab, 300.0, 210.0).starts_with("D4, Cherry")
  (left, right) =
    (tab.color_at(css("#stage"), 300.0, 210.0), tab.color_at(css("#stage"), 590.0, 210.0))
  expect left.r > 190 and left.b < 90
  expect right.r < 50 and right.b > 150
}

test "a drag or an arrow key turns the balloon, and the message's tab turns it back" {
  tab = hold_striped_still()
  tab.point_at(css("#stage"), 444.0, 210.0)
  tab.pointer_down()
  tab.point_at(css("#stage"), 284.0, 210.0)
  tab.pointer_up()
  expect tag_at(tab, 444.0, 210.0).starts_with("D6")
  tab.press_in(css("#stage"), "left")
  expect tag_at(tab, 444.0, 210.0).starts_with("D7")
  tab.click("Message")
  wait(1s)
  expect tag_at(tab, 444.0, 210.0).starts_with("D5")
}

test "the balloon drifts round only while it's let" {
  tab = hold_striped_still()
  wait(5s)
  expect tag_at(tab, 444.0, 210.0).starts_with("D5")
  tab.click("Let it drift")
  wait(5s)
  expect tag_at(tab, 444.0, 210.0).starts_with("D6")
}

test "an interrupted touch doesn't leave the balloon stuck to the pointer" {
  tab = hold_striped_still()
  tab.finger_down(css("#stage"), 100.0, 210.0)
  tab.cancel_touch()
  expect tag_at(tab, 444.0, 210.0).starts_with("D5")
}

test "laid flat, the segments are in order, in their tissues' own colors" {
  tab = open_room(design: striped)
  tab.click("Laid flat")
  wait(3s)
  colors = [(0xd9, 0x2b, 0x3a), (0xff, 0xd5, 0x30), (0x20, 0x63, 0xcf)]
  for segment in 0..9 {
    (r, g, b) = colors[segment % 3]
    expect tab.color_at(css("#stage"), 88.0 + 90.8 * F64(segment), 330.0)
      == TestColor { r, g, b, a: 255 }
  }

  // The mouth's radius is 38.2 mm, and a side of a nonagon is 0.684 of its radius.
  expect tag_at(tab, 88.0, 540.0) == "A1, Cherry Top 52, bottom 26, sides 64 mm"
}

test "for someone who avoids motion, the balloon is still, and is laid flat at once" {
  tab = open_room(design: striped)
  tab.set_reduced_motion(true)
  tab.reload()
  expect tab.is_visible("Let it drift")
  tab.click("Laid flat")
  expect tag_at(tab, 88.0, 540.0).starts_with("A1")
}

test "at night the sky is dark and the balloon glows, until day is chosen again" {
  tab = hold_striped_still()
  tab.click("Night glow")
  wait(2s)
  expect tab.color_at(css("#stage"), 5.0, 100.0).b < 70
  expect tab.color_at(css("#stage"), 444.0, 300.0).r > 240
  tab.click("Aloft")
  wait(2s)
  expect tab.color_at(css("#stage"), 5.0, 100.0).b > 200
}

test "a quick stroke paints each panel that it crosses, and can be erased, undone and cut" {
  tab = open_room(design: striped)
  tab.click("Colors")
  tab.click("Paint panels")
  tab.click("Brush: Lemon")
  tab.click("Violet")
  tab.point_at(css("#stage"), 300.0, 210.0)
  tab.pointer_down()
  tab.point_at(css("#stage"), 590.0, 210.0)
  tab.pointer_up()
  expect tag_at(tab, 444.0, 320.0).starts_with("C5, Lemon")
  expect tab.texts(css("#patches")) == ["3 panels are painted by hand."]

  tab.click("Erase painting")
  tab.point_at(css("#stage"), 444.0, 210.0)
  tab.pointer_down()
  tab.pointer_up()
  tab.click("Pattern")
  expect tab.texts(css(".cutting tr", showing: "Violet")) == ["★ Violet D 2 4, 6"]
  tab.click("Undo")
  expect tab.texts(css(".cutting tr", showing: "Violet")) == ["★ Violet D 3 4–6"]
  tab.click("Undo")
  expect tab.count(css("#patches")) == 0 and tab.is_disabled("Undo")
}

test "a painted panel that is resized away isn't counted, but comes back" {
  var design = striped
  design.patches[Panel { row: 0, segment: 8 }] = :black
  design.patches[Panel { row: 0, segment: 9 }] = :black
  tab = open_room(design: design)
  tab.click("Colors")
  expect tab.texts(css("#patches")) == ["1 panel is painted by hand."]
  tab.click("Shape")
  tab.type("Segments", "10")
  tab.click("Colors")
  expect tab.texts(css("#patches")) == ["2 panels are painted by hand."]
  tab.click("Clear them")
  expect tab.count(css("#patches")) == 0
}

test "clearing the painted panels spares one that wasn't counted" {
  var design = striped
  design.patches[Panel { row: 0, segment: 8 }] = :black
  design.patches[Panel { row: 0, segment: 9 }] = :black
  tab = open_room(design: design)
  tab.click("Colors")
  tab.click("Clear them")
  tab.click("Shape")
  tab.type("Segments", "10")
  tab.click("Pattern")
  expect tab.texts(css(".cutting tr", showing: "Black")) == ["× Black A 1 10"]
}

test "a stroke ends if the picture is put away in the middle of it" {
  tab = open_room(design: striped)
  tab.click("Colors")
  tab.click("Paint panels")
  tab.point_at(css("#stage"), 300.0, 210.0)
  tab.pointer_down()
  tab.press("ctrl+p")
  tab.pointer_up()
  tab.click("Aloft")
  tab.point_at(css("#stage"), 590.0, 210.0)
  expect tab.texts(css("#patches")) == ["1 panel is painted by hand."]
}

test "a panel can be painted with only a keyboard" {
  tab = hold_striped_still()
  tab.press_in("Paint panels", "enter")
  tab.press_in("Brush: Lemon", "enter")
  tab.press_in("Violet", "enter")
  for key in ["up", "down", "right", "enter"] { tab.press_in(css("#stage"), key) }
  tab.click("Pattern")
  expect tab.texts(css(".cutting tr", showing: "Violet")) == ["★ Violet C 1 6"]
}

test "in every view, the keys reach each panel, and paint or erase just that one" {
  set_time_limit(5m)
  tab = hold_striped_still()
  tab.click("Colors")
  tab.click(each("Aloft", "Night glow", "Laid flat"))
  wait(3s)
  tab.press_in("Paint panels", "enter")

  // The first key finds D5, in front. Then they go round each row, from the mouth up.
  for _ in 0..6 { tab.press("down") }
  for row in 0..6 {
    for step in 0..9 {
      label = "{"ABCDEF"[row..=row]}{(4 + step) % 9 + 1}"
      expect tab.texts(css("#tag"))[0].starts_with("{label},")
      if step == row { tab.press("enter") }
      tab.press("right")
    }

    tab.press("up")
  }

  tab.press_in("Erase painting", "enter")
  for key in ["down", "left", "left", "left", "left", "left", "space"] { tab.press(key) }
  expect painted_panels(tab) == ["A5", "B6", "C7", "D8", "F1"]
  tab.press("ctrl+z")
  tab.press("ctrl+z")
  expect painted_panels(tab) == ["A5", "B6", "C7", "D8", "E9"]
}

fn painted_panels(tab: BrowserTab) -> List<Text> {
  saved_design(tab).patches.keys().map(panel => panel.label()).sorted()
}

test "the balloon turns to follow the keys, and the pointer takes over when it moves" {
  tab = hold_striped_still()
  tab.click("Paint panels")
  for _ in 0..4 { tab.press("right") }
  expect tag_at(tab, 444.0, 320.0).starts_with("C8")
}

test "the keys paint nothing once their panel has been resized away" {
  tab = hold_striped_still()
  tab.click("Paint panels")
  for _ in 0..5 { tab.press("right") }
  expect tab.texts(css("#tag"))[0].starts_with("D9")
  tab.type("Segments", "8")
  tab.press_in(css("#stage"), "enter")
  expect painted_panels(tab) == []
}

// Opens the page with nothing moving, and with this view showing at once.
fn open_view(design: Design, sight: Str) -> BrowserTab {
  tab = open_room(design: design)
  tab.set_reduced_motion(true)
  tab.reload()
  tab.click(sight)
  wait(1s)
  tab
}

test "laid flat, a strip has no gap in it, and there's one where it ends" {
  set_time_limit(2m)
  (length_cm, gaps) = each((75, 0), (40, 1))
  tab = open_view(
    Design { ..striped, cuts_strips: true, sheet: SheetSize { length_cm } },
    "Laid flat",
  )

  // This goes down the middle of segment 2, which is lemon.
  is_lemon = List.filled_by(330, i => tab.color_at(css("#stage"), 179.0, 200.0 + F64(i)).r > 240)
  expect is_lemon[0] and is_lemon[329]
  var found = 0
  for i in 1..is_lemon.size {
    if is_lemon[i - 1] and not is_lemon[i] { found += 1 }
  }

  expect found == gaps
}

test "laid flat, pointing at a panel names its strip, which it doesn't aloft" {
  set_time_limit(2m)
  var design = in_strips("Sweetheart")
  design.patches[Panel { row: 2, segment: 0 }] = :black
  tab = open_view(design, "Laid flat")
  figure = Scene { size: vec2(888.0, 732.0), flatness: 1.0 }.figure(
    Balloon(design),
    strips: plan_of(design),
  )
  for (row, named, strip) in [(4, "E1, Magenta", "In strip D–G,"), (2, "C1, Black", "")] {
    face = figure.faces.first_where(it => it.panel == Panel { row, segment: 0 })
      else panic("it's not drawn")
    expect tag_at(tab, face.middle().x, face.middle().y).starts_with(named)
    expect tab.texts(css("#tag .strip")).join("").cut_text(" with").0 == strip
  }

  tab.click("Aloft")
  aloft = tag_at(tab, 444.0, 420.0)
  expect aloft.contains("sides") and not aloft.contains("strip")
}

test "laid flat, a dark piece has a pale rim, and keeps its own color" {
  set_time_limit(2m)
  (base, color) = each((Tissue.navy, (0x1c, 0x2a, 0x5e)), (:black, (0x22, 0x21, 0x26)))
  design = Design { ..striped, base, layers: [], cuts_strips: each(false, true) }
  tab = open_view(design, "Laid flat")

  // This goes from the mat into segment 1, where that's widest.
  across = List.filled_by(12, i => tab.color_at(css("#stage"), 42.0 + F64(i), 345.0))
  expect across[0].r < 70 and across.any(it => it.r > 130 and it.g > 130)
  expect across[11] == TestColor { r: color.0, g: color.1, b: color.2, a: 255 }
}
