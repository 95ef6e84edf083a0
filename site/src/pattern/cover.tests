import test_tabs { css }
import ../helpers { example, in_strips, open_pattern, patchwork, sampler, without_spaces }
import ../rules/tissue { Tissue }

with test_tabs

test "the cover counts each tissue's panels, and measures the hoops" {
  tab = open_pattern(sampler)
  expect without_spaces(tab.texts(css("#key li"))) == ["●Cherry2", "○Lemon39", "■Navy7"]
  expect tab.texts(css("#facts")) == [
    "It has 8 segments of 6 rows, which makes 48 panels, and one cap. It's 50 cm tall and 26 cm wide.",
  ]

  // An octagon is 6.123 times its radius round, and these have radii of 13 and 8.06 cm.
  expect tab.has_text(css("#steps"), "79.6 cm round, at the widest point")
  expect tab.has_text(css("#steps"), "over a hoop 49.4 cm round")
}

test "the cover's key shows each tissue in its own color" {
  tab = open_pattern(patchwork())
  for i, tissue in Tissue.all {
    item = "#key li:nth-child({i + 1})"
    expect tab.has_text(css(item), tissue.label)
    style = tab.attribute(css("{item} .symbol"), "style") else panic("a symbol has no style")
    color = tissue.color()
    expect style.contains("background-color: rgb({color.red()}, {color.green()}, {color.blue()})")
  }
}

test "the instructions tell of strips only when there are some" {
  set_time_limit(2m)
  (design, has_strips) = each(
    (example("Lantern"), false),
    (in_strips("Lantern"), true),
    (in_strips("First flight"), false),
  )
  tab = open_pattern(design)
  expect tab.has_text(css("#steps"), "strip") == has_strips
  expect tab.has_text(css("#steps"), "Trace the strips.") == has_strips
  expect tab.has_text(css("#steps"), "A strip is joined at its ends") == has_strips
}
