import test_tabs { BrowserTab, css }
import ../helpers { open_room }

with test_tabs

fn write(words: Str) -> BrowserTab {
  tab = open_room()
  tab.click("Message")
  tab.type("Your message", words)
  tab
}

fn verdict(tab: BrowserTab) -> List<Text> { tab.texts(css("#verdict p")) }

test "a message that is too wide is flagged, and the offered segments mend it" {
  tab = write("Maria")
  expect verdict(tab)
    == ["Too wide to read. It takes 21 segments, and 20 can be read from one side."]
  expect tab.is_visible(css(".badge", text: "Too wide"))
  tab.click("Use 52 segments")
  expect not tab.is_visible(css(".badge", text: "Too wide"))
  expect verdict(tab) == ["It fits. It takes 21 segments, and 21 can be read from one side."]
}

test "no segments are offered for a message that none would fit" {
  tab = write("WWWWWW")
  expect verdict(tab)[1] == "More segments wouldn't be enough. Shorten it."
  tab.type("Position", "2")
  expect verdict(tab)[1].ends_with("or move it to wider rows.")
}

test "copies that crowd each other are flagged" {
  tab = write("SOAR")
  tab.type("Copies", "3")
  expect verdict(tab)
    == ["Too wide to read. It takes 15 segments, and each of 3 copies has room for 13."]
}

test "letters near the mouth are widened" {
  tab = write("HI")
  tab.type("Position", "2")
  expect tab.texts(css(".reading")) == ["C to G", "2"]
  expect verdict(tab) == [
    "It fits. It takes 14 segments, and 20 can be read from one side.",
    "These rows are narrow, so each stroke is 2 segments wide.",
  ]
}

test "unknown characters and faint letters are pointed out" {
  tab = write("A#")
  expect verdict(tab).size == 2 and verdict(tab)[1].starts_with("Left out: #.")
  tab.click("Letters: Ivory")
  tab.click("Black")
  expect verdict(tab)[2].starts_with("Some letters are faint")
  tab.click("Banner")
  tab.click("Banner")
  expect tab.is_visible("Banner: Ivory") and verdict(tab).size == 2
}

test "a typed word is undone all at once" {
  tab = write("UP")
  tab.click("Undo")
  expect tab.value("Your message") == "SOAR" and tab.is_disabled("Undo")
}
