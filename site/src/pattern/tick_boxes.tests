import test_tabs { BrowserTab, css, open_tab, role, wait }
import ../helpers { all_parts, copy_link, example, in_strips, open_pattern, untick_all_but }
import ../rules/design { Design }
import ../rules/message { Message }

with test_tabs

fn box(label: Str) -> Text { role(:checkbox, label) }
fn ticked(tab: BrowserTab) -> List<Text> { all_parts.filter(label => tab.is_checked(box(label))) }
fn headings(tab: BrowserTab) -> List<Text> { tab.texts(css(".leaf h2")) }
fn leaves(tab: BrowserTab) -> List<Text> { tab.texts(css(".leaf")) }

test "five ticked boxes are above the pages, and are never printed" {
  tab = open_pattern(example("First flight"))
  expect tab.texts(css("#ticks label")) == all_parts and ticked(tab) == all_parts
  (boxes, pages) = (tab.bounding_box(css("#ticks")), tab.bounding_box(css(".booklet")))
  expect tab.is_visible(css("#ticks")) and boxes.y + boxes.height < pages.y
  tab.set_printing(true)
  expect not tab.is_visible(css("#ticks"))
}

test "every choice of parts shows just those, in order, and as the whole pattern has them" {
  set_time_limit(3m)
  tab = open_pattern(example("First flight"))
  whole = leaves(tab)
  for choice in 1..32 {
    wanted = List.filled_by(5, i => (choice >> i) & 1 == 1)
    for is_wanted in [true, false] {
      for i, label in all_parts {
        if wanted[i] == is_wanted and tab.is_checked(box(label)) != is_wanted {
          tab.click(box(label))
        }
      }
    }

    // Each part has one leaf, but the templates have all the rest.
    var expected = List<Text>()
    for i, leaf in whole {
      if wanted[min(i, 4)] { expected.push(leaf) }
    }

    expect leaves(tab) == expected
  }
}

test "Fiesta's shopping list is shown alone, with every layout" {
  set_time_limit(2m)
  tab = open_pattern(in_strips("Fiesta"))
  layouts = tab.texts(css(".layout"))
  untick_all_but(tab, "Shopping list")
  tab.click("Print")
  expect tab.count(css("dialog")) == 0 and headings(tab) == ["Shopping list"]
  expect tab.texts(css(".total")) == ["Buy 12 sheets in all, 50 cm wide by 75 cm long."]
  expect tab.texts(css(".shopping tbody tr")).has("■ Navy 4")
  expect layouts.size > 0 and tab.texts(css(".layout")) == layouts
  expect tab.count(css("canvas, .chart-row, .cutting, .seams, .sheet")) == 0
}

test "the last ticked box can't be unticked until another is ticked" {
  tab = open_pattern(in_strips("Lantern"))
  untick_all_but(tab, "Cutting list")
  expect all_parts.filter(label => tab.is_disabled(box(label))) == ["Cutting list"]
  tab.click(box("Assembly chart"))
  expect headings(tab) == ["Assembly chart", "Cutting list"]
  expect tab.has_text(css("#cutting-total"), "Cut 192 panels in all, as 96 pieces")
  expect tab.count(css(".seams tbody tr")) == 12
  tab.click(box("Cutting list"))
  expect ticked(tab) == ["Assembly chart"] and headings(tab) == ["Assembly chart"]
}

// The arrow keys begin halfway up the segment that's in front.
fn paint_c1_black(tab: BrowserTab) {
  tab.click("Paint panels")
  tab.click("Brush: Lemon")
  tab.click("Black")
  for _ in 0..10 { tab.press_in(css("#stage"), "down") }
  while not tab.texts(css("#tag"))[0].starts_with("C1,") { tab.press_in(css("#stage"), "left") }
  tab.press_in(css("#stage"), "enter")
}

test "the ticks outlast other views, an edit and Undo, and the Make tab keeps its list" {
  set_time_limit(3m)
  tab = open_pattern(in_strips("Sweetheart"))
  untick_all_but(tab, "Cutting list")
  expect tab.has_text(css("#cutting-total"), "as 136 pieces")
  tab.click("Laid flat")
  paint_c1_black(tab)
  tab.click("Pattern")
  expect ticked(tab) == ["Cutting list"] and headings(tab) == ["Cutting list"]
  expect tab.has_text(css("#cutting-total"), "as 138 pieces")
  tab.click("Make")
  expect tab.has_text(css(".drawer .total"), "Buy 8 sheets")
  tab.click(box("Templates"))
  if each(true, false) { tab.click("Undo") } else { tab.press("ctrl+z") }
  expect tab.has_text(css("#cutting-total"), "as 136 pieces")
  expect ticked(tab) == ["Cutting list", "Templates"]
}

test "the ticks aren't saved, linked, undone or shared, and outlast opening another design" {
  set_time_limit(3m)
  tab = open_tab("/")
  tab.click("Pattern")
  before = copy_link(tab)
  wait(1s)
  tab.click(box("Instructions"))
  expect tab.is_disabled("Undo") and copy_link(tab) == before
  expect tab.stored_keys(:local) == []

  second = open_tab("/")
  second.click("Pattern")
  expect ticked(second) == all_parts
  second.click(box("Templates"))

  tab.click("Gallery")
  tab.click("Lantern")
  expect tab.count(css("dialog")) == 0 and ticked(tab) == all_parts[1..]
  expect second.has_text(css("#summary"), "192 panels") and ticked(second) == all_parts[..4]
  tab.reload()
  tab.click("Pattern")
  expect tab.has_text(css("#summary"), "192 panels") and ticked(tab) == all_parts
}

test "the boxes work from the keyboard, and so does Ctrl+P while one has the focus" {
  tab = open_pattern(Design { segments: 12, rows: 6, message: Message { words: "HI" } })
  tab.focus(box("Instructions"))
  for _ in 0..4 {
    tab.press("space")
    tab.press("tab")
  }

  expect ticked(tab) == ["Templates"]
  tab.press("shift+tab")
  tab.press("space")
  expect ticked(tab) == ["Shopping list", "Templates"] and tab.is_focused(box("Shopping list"))
  tab.press("ctrl+p")
  tab.click("Print anyway")
  expect headings(tab)[0] == "Shopping list"
}

test "the boxes fit a phone, and one that gets the focus comes out from under the tabs" {
  (width, height) = each((320, 640), (700, 360))
  tab = open_pattern(example("First flight"))
  tab.resize(width, height)
  expect not tab.overflows_horizontally(css("html, .sight, #ticks"))
  tabs = tab.bounding_box(css(".sights"))
  for label in tab.bounding_boxes(css("#ticks label")) {
    expect label.y > tabs.y + tabs.height and label.height >= 24.0
  }

  tab.scroll_by(css(".sight"), 0.0, 90.0)
  tab.focus(box("Instructions"))
  expect tab.bounding_box(box("Instructions")).y > tabs.y + tabs.height
}
