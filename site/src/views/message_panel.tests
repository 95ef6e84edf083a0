import test_tabs { BrowserTab, css }
import ../helpers { open_room }
import ../rules/shape { Shape }

with test_tabs

fn write(words: Str) -> BrowserTab {
  tab = open_room()
  tab.click("Message")
  tab.type("Your message", words)
  tab
}

fn verdict(tab: BrowserTab) -> List<Text> { tab.texts(css("#verdict p")) }

test "a message that is too wide is flagged, and the offered segments mend it" {
  tab = write("Maria")
  expect verdict(tab)
    == ["Too wide to read. It takes 21 segments, and 20 can be read from one side."]
  expect tab.is_visible(css(".badge", text: "Too wide"))
  tab.click("Use 52 segments")
  expect not tab.is_visible(css(".badge", text: "Too wide"))
  expect verdict(tab) == ["It fits. It takes 21 segments, and 21 can be read from one side."]
}

test "no segments are offered for a message that none would fit" {
  tab = write("WWWWWW")
  expect verdict(tab)[1] == "More segments wouldn't be enough. Shorten it."
  tab.type("Position", "2")
  expect verdict(tab)[1] == "More segments wouldn't be enough. Shorten it."
  tab.type("Your message", "WWW")
  expect verdict(tab)[1].ends_with("or move it to wider rows.")
}

test "copies that crowd each other are flagged" {
  tab = write("SOAR")
  tab.type("Copies", "3")
  expect verdict(tab)
    == ["Too wide to read. It takes 15 segments, and each of 3 copies has room for 13."]
}

test "copies snap to a count that divides the segments, and are judged by that count" {
  tab = open_room()
  tab.type("Segments", "46")
  tab.click("Message")
  tab.type("Copies", "3")
  expect tab.texts(css(".reading")).last() == "3 → 2"
  expect verdict(tab) == ["It fits. It takes 15 segments, and 19 can be read from one side."]
  tab.click("Shape")
  tab.type("Segments", "48")
  tab.click(css("[role=tab]", showing: "Message"))
  expect tab.texts(css(".reading")).last() == "3"
  expect verdict(tab)[0].starts_with("Too wide to read.") and tab.is_visible("Use 54 segments")
}

test "letters near the mouth are widened" {
  tab = write("HI")
  tab.type("Position", "2")
  expect tab.texts(css(".reading")) == ["C to G", "2"]
  expect verdict(tab) == [
    "It fits. It takes 14 segments, and 20 can be read from one side.",
    "These rows are narrow, so each stroke is 2 segments wide.",
  ]
}

test "unknown characters and faint letters are pointed out" {
  tab = write("A#")
  expect verdict(tab).size == 2 and verdict(tab)[1].starts_with("Left out: #.")
  tab.click("Letters: Ivory")
  tab.click("Black")
  expect verdict(tab)[2].starts_with("Some letters are faint")
  tab.click("Banner")
  tab.click("Banner")
  expect tab.is_visible("Banner: Ivory") and verdict(tab).size == 2
}

test "a typed word is undone all at once" {
  tab = write("UP")
  tab.click("Undo")
  expect tab.value("Your message") == "SOAR" and tab.is_disabled("Undo")
}

type LetterCount = Int where 0 <= it <= 20

test "the warning says that the end is cut off just when the balloon lacks some of the ink" (
  design: Design,
  letters: LetterCount,
) {
  message = Message {
    ..design.message,
    words: "N-WE".repeat(5)[..letters],
    ink: :navy,
    banner: none,
  }

  made = Balloon(Design { ..design, base: :ivory, layers: [], patches: Map(), message })
  squares = font.spell(message.words).columns.sum(column => column.count(is_ink => is_ink))
  inked = made.tissues.sum(row => row.count(tissue => tissue == :navy))
  is_whole = inked == squares * made.stroke * made.lettering.copies()
  expect describe_width(made.lettering).contains("cut off") == not is_whole
  expect is_whole or made.lettering.is_too_wide()
}

test "wider rows or fewer copies are advised just when following that advice works" {
  design = each(
    Design { segments: 72, rows: 12 },
    Design { segments: 72, rows: 6, shape: Shape { width: 0, belly: 100, waist: 0, mouth: 0 } },
  )

  levels = List.filled_by(design.rows, row => level_of(row, design.rows))
  for letters in 1..=6 {
    for copies in 1..=max_copies {
      for level in levels {
        message = Message { words: "W".repeat(letters), copies, level }
        if fits(design, message) { continue }
        moving_works = levels.any(other => fits(design, Message { ..message, level: other }))
        fewer_works = fits(design, Message { ..message, copies: 1 })
        said = advice(Design { ..design, message }, Balloon(Design { ..design, message }))
        expect said.contains("wider rows") == moving_works
        expect said.contains("fewer copies") == (fewer_works and not moving_works)
      }
    }
  }
}

fn fits(design: Design, message: Message) -> Bool {
  not Balloon(Design { ..design, message }).lettering.is_too_wide()
}
