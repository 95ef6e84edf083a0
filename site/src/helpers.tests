// What the tests share.
import json
import test_tabs { BrowserTab, open_blank_tab }
import ./rules/balloon { Balloon }
import ./rules/cutting { cutting_list }
import ./rules/design { Design }
import ./rules/gallery
import ./rules/layout { Shopping }
import ./rules/plan { Plan }
import ./rules/tissue { SheetSize }

// Opens the page on a saved design. It gets few frames, since each paints the whole balloon.
pub fn open_room(design: Design = gallery.fiesta) -> BrowserTab {
  tab = open_blank_tab()
  tab.store(:local, "design", json.encode(design))
  tab.visit("/")
  tab.set_frame_rate(4)
  tab
}

// The Gallery's design of that name.
pub fn example(name: Str) -> Design {
  gallery.examples.first_where(it => it.name == name)?.design else panic("there's no {name}")
}

// The same, with strips on.
pub fn in_strips(name: Str, length_cm: Int = 75) -> Design {
  Design { ..example(name), cuts_strips: true, sheet: SheetSize { length_cm } }
}

pub fn plan_of(design: Design) -> Plan { Plan(Balloon(design), design.cuts_strips, design.sheet) }

pub fn shopping_for(design: Design) -> Shopping {
  Shopping(cutting_list(plan_of(design)), design.sheet)
}
