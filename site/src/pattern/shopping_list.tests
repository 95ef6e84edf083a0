import test_tabs { BrowserTab, css }
import ../helpers { example, in_strips, open_room }
import ../rules/design { Design }
import ../rules/grid { Panel }
import ../rules/shape { Shape }
import ../rules/tissue { SheetSize }

with test_tabs

fn open_both_lists(design: Design) -> BrowserTab {
  tab = open_room(design: design)
  tab.click("Pattern")
  tab.click("Make")
  tab
}

// The Make tab and the pattern have to say the same.
fn listed(tab: BrowserTab, part: Str) -> List<Text> {
  printed = tab.texts(css(".booklet .shopping {part}"))
  expect tab.texts(css(".drawer .shopping {part}")) == printed
  printed
}

test "the shopping list has the size of a sheet, each tissue's sheets and their total" {
  set_time_limit(2m)
  var design = in_strips("Sweetheart")
  design.patches[Panel { row: 2, segment: 0 }] = :black
  tab = open_both_lists(design)
  expect listed(tab, "tbody tr")
    == ["● Cherry 1", "+ Magenta 2", "◇ Rose 2", "· Ivory 2", "× Black 1"]
  expect listed(tab, ".total") == ["Buy 8 sheets in all, 50 cm wide by 75 cm long."]
  expect listed(tab, ".misfits") == []
}

const tall = Design { ..example("First flight"), height_cm: 150 }

test "panels that fit no sheet are warned of, and can still be cut" {
  set_time_limit(3m)
  tab = open_both_lists(tall)
  expect listed(tab, ".misfits li").sorted()
    == ["Cherry", "Cobalt", "Ivory", "Lemon"].flat_map(name => {
      ["{name}, row C: 2 panels, 522 by 413 mm", "{name}, row D: 2 panels, 527 by 436 mm"]
    })

  expect tab.has_text(css("#cutting-total"), "Cut 48 panels")
  expect tab.texts(css(".caption")).has("Row C, cut 8")
    and tab.texts(css(".caption")).has("Row D, cut 8")
  tab.click("Print")
  expect tab.count(css("dialog[open]")) == 0

  tab.type("Sheet width", "55")
  expect listed(tab, ".misfits") == []
}

test "when even the cap fits no sheet, there's nothing to buy" {
  set_time_limit(3m)
  sheet = SheetSize { width_cm: 20, length_cm: 20 }
  tab = open_both_lists(Design { ..tall, shape: Shape { width: 100 }, layers: [], sheet })
  expect listed(tab, ".total") == ["Buy 0 sheets in all, 20 cm wide by 20 cm long."]
  expect listed(tab, "tbody tr") == []
  misfits = listed(tab, ".misfits li")

  // An octagon is 1.848 times its radius across, and the crown's radius is 134.4 mm.
  expect misfits.size == 7 and misfits[6] == "Ivory: 1 cap, 259 by 259 mm"
}
