import test_tabs { css, open_tab, wait }
import ./helpers { open_room }

with test_tabs

test "the page opens on a balloon against the sky" {
  tab = open_tab("/")
  wait(100ms)
  sky = tab.color_at(css("#stage"), 5.0, 5.0)
  expect sky.b > 200 and sky.r < 120
}

test "README.md's example has the figures that it gives" {
  set_time_limit(2m)
  tab = open_tab("/")
  tab.click("Gallery")
  tab.click("First flight")
  tab.click("Shape")
  tab.type("Model height", "50")
  expect tab.texts(css("#summary")) == ["A tissue model of 48 panels, 50 cm tall and 45 cm wide"]
  tab.click("Make")
  expect tab.texts(css("#pieces, .total"))
    == ["48 pieces to cut, and the cap.", "Buy 4 sheets in all, 50 cm wide by 75 cm long."]
  expect tab.texts(css(".shopping tbody tr"))
    == ["● Cherry 1", "○ Lemon 1", "▼ Cobalt 1", "· Ivory 1"]
  tab.click("Print")
  lines = tab.texts(css(".cutting tbody tr"))
  expect lines.size == 25 and lines[0] == "● Cherry A 2 1, 5" and lines.has("○ Lemon Cap 1")
  expect tab.texts(css(".leaf h2")).last() == "Templates, 6 of 6"
  expect tab.texts(css(".caption")).first() == "Row A, cut 8"
  expect tab.texts(css(".ruler")).first() == "This should print 50 mm long."
}

test "every tab fits a small phone" {
  set_time_limit(2m)
  tab = open_room()
  tab.resize(360, 700)
  tab.click("Message")
  tab.type("Your message", "WWWW")
  for name in ["Shape", "Colors", "Make", "Gallery", "Pattern"] {
    tab.click(name)
    expect not tab.overflows_horizontally(
      css("html, .sight, .drawer [role=tablist], .drawer-panel")
    )
  }
}

test "in a narrow window, Shift+Tab brings a control out from under the picture" {
  tab = open_room()
  tab.resize(390, 760)
  tab.click("Colors")
  tab.focus("Compensate for narrow rows")
  for _ in 0..6 { tab.press("shift+tab") }
  expect tab.is_focused("Repeats")
  expect not tab.bounding_box("Repeats").overlaps(tab.bounding_box(css(".showroom")))
}

test "each of the drawer's controls can be seen while it has the focus" {
  set_time_limit(5m)
  (width, height) = each((360, 700), (683, 700))
  tab = open_room()
  tab.click("Hold still")
  tab.resize(width, height)
  focused = css(".drawer :focus")
  for name in ["Shape", "Colors", "Message", "Make", "Gallery"] {
    tab.click(name)
    for key in ["tab", "shift+tab"] {
      tab.press(key)
      expect tab.count(focused) == 1
      while tab.count(focused) == 1 {
        // A whole panel is taller than the room that it has.
        if not tab.is_focused(css(".drawer-panel")) {
          (control, picture) = (tab.bounding_box(focused), tab.bounding_box(css(".showroom")))
          expect picture.y + picture.height < control.y + control.height / 2.0 < F64(height)
        }

        tab.press(key)
      }
    }
  }
}

test "nothing that's done at random breaks the page" {
  set_time_limit(3m)
  open_room().run_random_steps(80)
}
