import random
import test_tabs { BrowserTab, css, open_blank_tab, open_tab }
import ./helpers { address_of, copy_address, example, open_room, question, shared_address }

with test_tabs

const warning = "It replaces the one that you've been designing, in every tab. To keep yours, copy its link first. Undo can bring it back only in this tab, and not after you close or reload it, or make a change in another."

fn panels(tab: BrowserTab) -> Text {
  summary = tab.texts(css("#summary")).join("")
  summary.words().list()[4]
}

test "an example replaces the design, and one undo brings that back" {
  tab = open_room()
  tab.click("Shape")
  tab.type("Rows", "10")
  tab.click("Gallery")
  tab.double_click("First flight")
  tab.click("Open it")
  expect tab.texts(css("#summary")) == ["A tissue model of 48 panels, 40 cm tall and 36 cm wide"]
  tab.click("Undo")
  expect tab.texts(css("#summary")) == ["A tissue model of 480 panels, 80 cm tall and 72 cm wide"]
}

test "a design isn't lost by picking an example and then leaving" {
  tab = open_room()
  tab.type("Rows", "10")
  tab.click("Gallery")
  tab.click("First flight")
  tab.reload()
  expect tab.value("Rows") == "10"
}

test "only a design of the person's own is asked about" {
  tab = open_room()
  tab.click("Gallery")
  tab.click("First flight")
  expect tab.has_text(css("#summary"), " 48 panels") and not tab.is_visible(css("dialog"))
  tab.click("Shape")
  tab.type("Rows", "10")
  tab.click("Gallery")
  tab.click("Lantern")
  expect tab.has_text(css("dialog"), "Open Lantern?")
  tab.click("Keep mine")
  expect tab.has_text(css("#summary"), " 80 panels") and tab.is_focused("Lantern")
}

test "a link asks before it replaces someone's own work" {
  address = shared_address()
  tab = open_tab("/")
  tab.type("Segments", "30")
  tab.visit(address)
  tab.click("Keep mine")
  expect tab.value("Segments") == "30"
  tab.visit(address)
  tab.click("Open it")
  expect tab.value("Segments") == "20"
  tab.click("Undo")
  expect tab.value("Segments") == "30"
}

test "a link and the Gallery say that they replace the design in every tab, and what Undo can do" {
  set_time_limit(2m)
  first = open_room()
  first.type("Rows", "21")
  second = open_tab(address_of(example("Lantern")))
  expect question(second) == "Open the balloon from this link? {warning} Keep mine Open it"
  second.click("Keep mine")
  expect panels(first) == "1,008" and panels(second) == "1,008"

  second.visit(address_of(example("Lantern")))
  second.click("Open it")
  expect panels(first) == "192" and panels(second) == "192"
  second.click("Undo")
  expect panels(first) == "1,008" and panels(second) == "1,008"

  second.click("Gallery")
  second.click("Lantern")
  expect question(second) == "Open Lantern? {warning} Keep mine Open it"
}

// What a person may do between "Open it" and trying Undo. "Here" is the tab that asked.
type Step =
  | change_here
  | change_there
  | look_there
  | open_another
  | reload_here
  | reload_there
  | close_here
  | close_there

// The words by which the question says that Undo is no use after this step, if it isn't.
table warning_of(step: Step) -> Str? {
  :change_there               => "or make a change in another"
  :reload_here or :close_here => "not after you close or reload it"
  else                        => none
}

const mine = Design { segments: 9, rows: 7 }

// Unlike `open_room`, this leaves the saved design as it is.
fn open_another_tab(address: Str = "/") -> BrowserTab {
  tab = open_blank_tab()
  tab.set_reduced_motion(true)
  tab.visit(address)
  tab.set_frame_rate(4)
  tab
}

fn undo_brings_mine_back(tab: BrowserTab) -> Bool {
  while tab.is_enabled("Undo") { tab.click("Undo") }

  panels(tab) == "63"
}

fn expect_honest_question(is_by_link: Bool, steps: [Step]) {
  var there = open_another_tab(address: address_of(mine))
  kept = copy_address(there)
  var here =
    open_another_tab(address: if is_by_link { address_of(example("First flight")) } else { "/" })
  if not is_by_link {
    here.click("Gallery")
    here.click("First flight")
  }

  asked = question(here)
  here.click("Open it")
  here.click("Shape")
  expect panels(there) == "48" and asked.contains("in every tab")
  for i, step in steps {
    match step {
      :change_here => here.type("Segments", "{10 + i}")
      :change_there => there.type("Segments", "{10 + i}")
      :look_there => there.click("Laid flat")
      :open_another => open_another_tab().close()
      :reload_here => here.reload()
      :reload_there => there.reload()
      :close_here => {
        here.close()
        here = open_another_tab()
      }
      :close_there => {
        there.close()
        there = open_another_tab()
      }
    }
  }

  warnings = steps.filter_map(step => warning_of(step))
  expect warnings.all(words => asked.contains(words))
  expect undo_brings_mine_back(here) == warnings.is_empty()
  if not warnings.is_empty() {
    expect not undo_brings_mine_back(there) and asked.contains("only in this tab")
    there.visit(kept)
    if there.is_visible("Open it") { there.click("Open it") }
  }

  expect panels(here) == "63" and panels(there) == "63"
}

test "Undo brings a design back unless the question warned, and a copied link always does" {
  set_time_limit(3m)
  step = each(Step.all)
  expect_honest_question(true, [step])
}

// Generated parameters would bring hundreds of runs, and each of these takes seconds in Chromium.
test "that holds for the Gallery too, and after several steps" {
  set_time_limit(3m)
  seed = each(1, 2, 3, 4, 5, 6)
  var rng = random.new(seed)
  var steps = List<Step>()
  for _ in 0..3 { steps.push(Step.all[rng.below(Step.all.size)]) }
  expect_honest_question(false, steps)
}
