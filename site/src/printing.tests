import test_tabs { BrowserTab, css, open_tab, role, wait }
import ./helpers { address_of, open_room, question }
import ./rules/design { Design }
import ./rules/grid { Panel }
import ./rules/message { Message }
import ./rules/shape { Shape }

with test_tabs

const plain = Design { shape: Shape { width: 0 }, height_cm: 50, segments: 12, rows: 6 }
const wordy = Design { ..plain, message: Message { words: "HI" } }

test "a balloon with nothing wrong goes straight to the printer" {
  tab = open_room(design: plain)
  tab.click("Print")
  expect not tab.is_visible(css("dialog")) and not tab.is_visible(css("#too-wide"))
  expect tab.is_visible(role(:heading, "Assembly chart"))
}

test "a message that is too wide is flagged first, by the button or by the keys" {
  tab = open_room(design: wordy)
  if each(true, false) { tab.click("Print") } else { tab.press("ctrl+p") }
  expect tab.has_text(css("dialog"), "It takes 7 segments, and 5 can be read from one side.")
  tab.click("Fix the message")
  expect tab.is_focused("Your message") and not tab.is_visible(role(:heading, "Assembly chart"))
  tab.click("Print")
  tab.click("Print anyway")
  expect tab.is_visible(role(:heading, "Assembly chart")) and tab.is_visible(css("#too-wide"))
}

test "each press of Print goes by the message as it is then, even in the middle of typing" {
  tab = open_room(design: plain)
  tab.click("Message")
  for (words, is_too_wide) in [("HI", true), ("H", false), ("HI", true)] {
    tab.type("Your message", words)
    tab.press("ctrl+p")
    expect tab.is_visible(css("dialog")) == is_too_wide
    if is_too_wide { tab.click("Print anyway") }
    expect tab.is_visible(css("#too-wide")) == is_too_wide
  }
}

test "the browser's own command prints the pattern and its warning, and no controls" {
  tab = open_room(design: wordy)
  expect tab.is_visible("Undo") and tab.is_visible("Segments") and tab.is_visible("Aloft")
  tab.set_printing(true)
  expect tab.has_text(css("#too-wide"), "The message is too wide to read.")
  expect not (tab.is_visible("Undo") or tab.is_visible("Segments") or tab.is_visible("Aloft"))
}

// All that the page can put on top of itself.
type Overlay = print_question | link_question | menu | tissue_box | tooltip | toast | failed_save

fn bring_up(tab: BrowserTab, overlay: Overlay) {
  match overlay {
    :print_question => tab.click("Print")
    :link_question => tab.visit(address_of(plain))
    :menu => tab.click("Add a layer")
    :tissue_box => tab.click("Base tissue: Ivory")
    :tooltip => tab.hover("Paint panels")
    :toast => tab.click("Copy link")
    :failed_save => {
      tab.set_storage_full(true)
      tab.click("Compensate for narrow rows")
      tab.click("Undo")
    }
  }

  wait(1s)
}

fn printout(tab: BrowserTab) -> Text {
  tab.set_printing(true)
  printed = tab.screen()
  tab.set_printing(false)

  // Paper shows neither the address, on the first line, nor that a question disables the buttons.
  printed.lines()[1..].join("\n").replace(", disabled]", "]")
}

test "the printout is just the pattern, whatever is open on the page" {
  set_time_limit(5m)
  tab = open_room(design: wordy)
  pattern = printout(tab)
  tab.click("Aloft")
  tab.click("Colors")
  bare_page = tab.screen()
  bring_up(tab, Overlay.all[each(0..Overlay.all.size)])
  expect tab.screen() != bare_page
  expect printout(tab) == pattern
}

test "every warning says so when a message loses its end" {
  // Two copies of this come out as CHRISTCHRIST.
  message = Message { words: "CHRISTINE", copies: 2 }
  tab = open_room(design: Design { ..plain, segments: 48, message })
  tab.click(css("[role=tab]", showing: "Message"))
  expect tab.has_text(css("#verdict"), "Its end is cut off after 24 segments")
  tab.click("Print")
  expect tab.has_text(css("dialog"), "Its end is cut off after 24 segments")
  tab.click("Print anyway")
  expect tab.has_text(css("#too-wide"), "Its end is cut off after 24 segments")
}

fn write_on_fiesta(words: Str) -> BrowserTab {
  tab = open_room()
  tab.click("Message")
  tab.type("Your message", words)
  tab.click("Shape")
  tab
}

fn first_page(tab: BrowserTab) -> Text { tab.texts(css(".leaf:first-child")).join("") }
fn times_named(character: Str, text: Str) -> Int { text.split_text(character).list().size - 1 }

test "Print asks about a character that's left out, and the first page names it once" {
  set_time_limit(2m)
  words = each("Søren", "ØØ")
  tab = write_on_fiesta(words)
  tab.click("Print")
  expect times_named("Ø", question(tab)) == 1 and not question(tab).contains("too wide")
  tab.click("Fix the message")
  expect tab.is_focused("Your message") and not tab.is_visible(role(:heading, "Assembly chart"))
  tab.click("Print")
  tab.click("Print anyway")
  expect times_named("Ø", first_page(tab)) == 1 and not first_page(tab).contains("too wide")

  from_menu = write_on_fiesta(words)
  from_menu.set_printing(true)
  expect first_page(from_menu) == first_page(tab)
}

test "the question's title names each fault, but only a message that's too wide gets a badge" {
  set_time_limit(2m)
  (words, title, has_badge) = each(
    ("Maria", "Your message is too wide to read", true),
    ("Søren", "Your message can't be spelled in full", false),
    ("Sørensen", "Your message is too wide to read, and can't be spelled in full", true),
  )

  tab = write_on_fiesta(words)
  expect tab.is_visible(css("[role=tab] .badge", text: "Too wide")) == has_badge
  tab.click("Print")
  expect tab.texts(css("dialog h2")) == [title]
}

test "a message that's also too wide gets one question, which tells all that the first page does" {
  set_time_limit(2m)
  tab = write_on_fiesta("Sørensen")
  tab.click("Print")
  asked = question(tab)
  tab.click("Print anyway")
  expect not tab.is_visible(css("dialog"))
  for said in [asked, first_page(tab)] {
    expect said.contains("too wide") and said.contains("It takes 29 segments, and 20 can be read")
    expect said.contains("Its end is cut off") and said.contains("Left out: Ø.")
  }
}

test "spaces and dropped accents aren't asked about" {
  set_time_limit(2m)
  tab = write_on_fiesta(each("Zoë", "A B", ""))
  tab.click("Print")
  expect not tab.is_visible(css("dialog"))
  expect first_page(tab).starts_with("The Balloon Sewing Room")
}

test "letters that are faint or painted over aren't asked about" {
  set_time_limit(2m)
  var design = Design { ..plain, base: :navy, message: Message { words: "H", ink: :navy } }
  for segment in 0..12 { design.patches[Panel { row: 2, segment }] = :black }
  tab = open_room(design: design)
  tab.click("Message")
  expect tab.has_text(css("#verdict"), "Some letters are faint")
  tab.click("Print")
  expect not tab.is_visible(css("dialog"))
    and first_page(tab).starts_with("The Balloon Sewing Room")
}

test "Print asks again just when another tab has since given the message other faults" {
  set_time_limit(5m)
  (drawer_tab, control, value, new_fault) = each(
    ("Message", "Your message", "HØÞ", some("Left out: Ø Þ.")),
    ("Message", "Your message", "HI", some("too wide")),
    ("Message", "Copies", "4", some("too wide")),
    ("Message", "Your message", "H", none),
    ("Shape", "Segments", "13", none),
  )

  tab = open_room(design: Design { ..plain, message: Message { words: "HØ" } })
  tab.click("Print")
  other = open_tab("/")
  other.click(drawer_tab)
  other.type(control, value)
  tab.click("Print anyway")
  if new_fault is some(fault) {
    expect question(tab).contains(fault) and not tab.is_visible(role(:heading, "Assembly chart"))
    wait(1s)
    tab.click("Print anyway")
    expect first_page(tab).contains(fault)
  }

  expect tab.is_visible(role(:heading, "Assembly chart")) and not tab.is_visible(css("dialog"))
}
