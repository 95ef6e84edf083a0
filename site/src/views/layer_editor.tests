import test_tabs { BrowserTab, css, role }
import ../helpers { example, open_colors }
import ../rules/balloon { Balloon }
import ../rules/message { Message }

const unseen = "Its repeats can't be seen"
const backward = "It won't seem to wind the chosen way on rows"

// The first sentence of each warning that shows.
fn alerts(tab: BrowserTab) -> List<Text> {
  tab.texts(css(".drawer .alert")).map(alert => "{alert.cut('.').0}")
}

test "chevrons that come out as plain bands are warned of" with test_tabs {
  tab = open_colors(design: example("Mesa"))
  tab.type("Repeats", "16")
  tab.type("Lean", "4")
  expect alerts(tab) == [unseen]
  tab.type("Lean", "3")
  expect alerts(tab) == []
  tab.type("Repeats", "12")
  tab.type("Lean", "4")
  expect alerts(tab) == []
}

test "stripes that fill their repeat can't be seen, and leave no room" with test_tabs {
  tab = open_colors(design: example("Sweetheart"))
  tab.type("Thickness", "2")
  expect alerts(tab) == [unseen, "This leaves no room for Rose"]
}

fn warnings_on(design: Design, layer: Layer) -> List<Text> {
  warnings(layer, design, Balloon(design).cloth)
}

// The balloon with just this layer on it, over a tissue that the layer doesn't have.
fn alone(layer: Layer, design: Design) -> Balloon {
  base = Tissue.all.first_where(tissue => not layer.tissues.has(tissue)) else panic("it has all")
  Balloon(Design { ..design, base, layers: [layer], message: Message {}, patches: Map() })
}

test "a layer is warned of just when it would look the same with no repeats" (
  layer: Layer,
  design: Design,
) {
  is_plain = alone(layer, design).tissues.all(row => Set.of(row).size == 1)
  is_warned = warnings_on(design, layer).any(warning => warning.starts_with(unseen))
  expect is_warned == (is_plain and layer.motif != :bands)
}

// Fiesta, with only Cherry in a thin spiral of 16 repeats.
fn open_cherry_spiral() -> BrowserTab {
  var design = example("Fiesta")
  design.layers[0] = Layer { ..design.layers[0], tissues: [:cherry], thickness: 1, repeats: 16 }
  open_colors(design: design)
}

test "a spiral that turns back names the rows where it does, of those that it covers"
    with test_tabs {
  set_time_limit(2m)
  tab = open_cherry_spiral()
  expect alerts(tab) == ["{backward} A to D, F to G and R to V"]
  tab.click("Wind the other way")
  expect alerts(tab) == ["{backward} A to D, F to G and R to V"]
  tab.type("Lowest row", "5")
  tab.type("Highest row", "15")
  expect tab.texts(css("#rows-covered")) == ["F to R"] and alerts(tab) == ["{backward} F to G"]
  tab.type("Lowest row", "6")
  expect alerts(tab) == []
}

test "a spiral is fine with steps of half a repeat, and a solid one only can't be seen"
    with test_tabs {
  set_time_limit(2m)
  tab = open_cherry_spiral()
  tab.type("Thickness", "3")
  expect alerts(tab) == [unseen]
  tab.type("Thickness", "1")
  tab.type("Lean", "1")
  expect alerts(tab) == []
  tab.type("Lean", "2")
  tab.type("Repeats", "12")
  expect alerts(tab) == []
  tab.type("Repeats", "16")
  expect alerts(tab).size == 1
  tab.click("Compensate for narrow rows")
  expect alerts(tab) == []
}

test "a layer's warning doesn't make Print ask, and isn't on the pattern" with test_tabs {
  set_time_limit(2m)
  (control, warning) = each(("Lean", "{backward} A to C and E to F"), ("Thickness", unseen))
  tab = open_colors(design: example("First flight"))
  tab.type(control, "4")
  expect alerts(tab)[0] == warning
  tab.click("Print")
  expect not tab.is_visible(css("dialog")) and tab.is_visible(role(:heading, "Assembly chart"))
  expect not tab.has_text(css(".booklet"), warning)
}

// The rows that a spiral's warning names, read back from its runs.
fn rows_named(layer: Layer, design: Design) -> List<Text> {
  var named = List<Text>()
  letters = List.filled_by(design.rows, row => row_letter(row))
  for warning in warnings_on(design, layer) {
    runs = warning.cut('.').0.strip_prefix("{backward} ") else continue
    for run in runs.replace(" and ", ", ").split_text(", ") {
      ends = run.split_text(" to ").list().filter_map(end => letters.find("{end}"))
      named.extend(letters[ends[0]..=ends[1]])
    }
  }

  named
}

test "a spiral's warning names both rows of each step of over half a repeat, and no others" (
  any_layer: Layer,
  design: Design,
) {
  cloth = Balloon(design).cloth
  layer = Layer { ..any_layer, motif: :spiral, tissues: [:cherry], thickness: each(1, 3) }

  // One thread on the widest cloth shows how far the spiral moves.
  thread = Layer { ..layer, repeats: 1, thickness: 1, is_flipped: false }
  widest = Cloth { ..cloth, segments: 72 }
  crossings = List.filled_by(cloth.rows, row => {
    List.filled_by(72, segment => thread.tissue_at(widest, row, segment)).find(:cherry)
  })

  var expected = Set<Text>()
  width = repeat.period(layer.repeats, design.segments)
  for row in 1..cloth.rows {
    (some(below), some(above)) = (crossings[row - 1], crossings[row]) else continue
    if width > layer.thickness and F64((above - below).floor_mod(72)) > F64(width) / 2.0 {
      expected.add(row_letter(row - 1))
      expected.add(row_letter(row))
    }
  }

  expect rows_named(layer, design) == expected.keys()
  expect any_layer.motif == :spiral or rows_named(any_layer, design).is_empty()
}

test "stripes with no room aren't told to take more rows" with test_tabs {
  tab = open_colors(design: example("Sweetheart"))
  tab.type("Thickness", "2")
  expect tab.is_visible("This leaves no room for Rose. Try less thickness or fewer repeats.")
}

// Each design that a person could reach by following this advice for its only layer.
fn following(advice: Str, design: Design) -> List<Design> {
  layer = design.layers[0]
  if advice == "a balloon with more rows" { return [Design { ..design, rows: grid.max_rows }] }
  changed: List<Layer> = match advice {
    "less thickness" => List.filled_by(layer.thickness, i => Layer { ..layer, thickness: i + 1 })
    "fewer repeats" => List.filled_by(layer.repeats, i => Layer { ..layer, repeats: i + 1 })
    "less lean" => List.filled_by(layer.lean, i => Layer { ..layer, lean: i + 1 })
    "more rows" => [Layer { ..layer, span: Span {} }]
    else => panic("nobody can try {advice}")
  }

  changed.map(it => Design { ..design, layers: [it] })
}

// The first three words of a warning tell it from the others.
fn kinds(design: Design) -> List<Text> {
  warnings_on(design, design.layers[0]).map(it => it.split(' ').list()[..3].join(" "))
}

test "advice is given just when following it ends that warning, and brings no other" (
  layer: Layer,
  any_design: Design,
) {
  set_time_limit(2m)
  design = Design { ..any_design, layers: [layer], message: Message {}, patches: Map() }
  before = kinds(design)
  for i, warning in warnings_on(design, layer) {
    given = warning.cut_text(" Try ").1 else ""
    advised = given.replace(".", "").replace(" or ", ", ").split_text(", ").list()
    for advice in all_advice {
      works = following(advice, design).any(changed => {
        kinds(changed).all(kind => kind != before[i] and before.has(kind))
      })

      expect advised.has(advice) == works
    }

    expect given.is_empty() or advised.all(advice => all_advice.has(advice))
  }
}

const all_advice: List<Text> = [
  "less thickness",
  "fewer repeats",
  "less lean",
  "more rows",
  "a balloon with more rows",
]
