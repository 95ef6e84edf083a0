import test_tabs { css }
import ../helpers { cut_counts, example, in_strips, open_pattern, plan_of, sampler }
import ../rules/balloon { Balloon }
import ../rules/cutting { cutting_list }
import ../rules/design { Design }
import ../rules/envelope { steps_per_row }
import ../rules/grid { Panel }
import ../rules/layer { Layer }
import ../rules/tissue { Tissue }

with test_tabs

test "the cutting list says how many of each tissue to cut for each row, and where they go" {
  tab = open_pattern(sampler)
  expect tab.texts(css(".cutting tbody tr")) == [
    "● Cherry A 2 1, 5",
    "○ Lemon A 6 2–4, 6–8",
    "○ Lemon B 5 1–2, 6–8",
    "○ Lemon C 7 1–2, 4–8",
    "○ Lemon D 7 1–2, 4–8",
    "○ Lemon E 7 1–2, 4–8",
    "○ Lemon F 7 1–2, 4–8",
    "○ Lemon Cap 1",
    "■ Navy B 3 3–5",
    "■ Navy C 1 3",
    "■ Navy D 1 3",
    "■ Navy E 1 3",
    "■ Navy F 1 3",
  ]

  // Only numbers are set to the right.
  expect tab.texts(css(".cutting th.numeric")) == ["Cut"]
}

test "the longest cutting list shows every line, however it's sorted" {
  set_time_limit(2m)

  // Every row of this has all 16 tissues.
  layers: List<Layer> = [
    Layer { id: 0, motif: :stripes, tissues: Tissue.all[..3], repeats: 1 },
    Layer { id: 1, motif: :stripes, tissues: Tissue.all[3..9], repeats: 2 },
    Layer { id: 2, motif: :stripes, tissues: [:black], repeats: 9 },
    Layer { id: 3, motif: :checks, tissues: Tissue.all[9..15], repeats: 4 },
  ]

  tab = open_pattern(Design { segments: 72, rows: 24, layers })
  tab.click(css(".cutting th button", text: "Row"))
  counts = cut_counts(tab)
  expect counts.size == 24 * 16 + 1 and counts.sum() == 24 * 72 + 1
  expect tab.has_text(css("#cutting-total"), "Cut 1,728 panels")
  expect tab.texts(css(".cutting tbody td:nth-child(2)"))[383..] == ["Z", "Cap"]
}

test "the cap's line is sorted by its count as any other is, but by row it's always last" {
  tab = open_pattern(example("First flight"))
  for (column, order, position) in [
    ("Cut", "ascending", 0),
    ("Cut", "descending", 24),
    ("Row", "ascending", 24),
    ("Row", "descending", 24),
  ] {
    tab.click(css(".cutting th button", text: column))
    expect tab.texts(css(".cutting th[aria-sort={order}]")) == [column]
    lines = tab.texts(css(".cutting tbody tr"))
    expect lines.size == 25 and lines[position] == "○ Lemon Cap 1"
  }
}

test "with strips, the cutting list has a line for each tissue and run of rows" {
  tab = open_pattern(in_strips("Lantern"))
  expect tab.texts(css(".cutting tbody tr")) == [
    "◆ Coral E–F 16 1–16",
    "▲ Orange G–H 16 1–16",
    "○ Lemon J–K 16 1–16",
    "★ Violet A–B 16 1–16",
    "+ Magenta C–D 16 1–16",
    "· Ivory L–M 16 1–16",
    "· Ivory Cap 1",
  ]

  expect tab.has_text(css("#cutting-total"), "Cut 192 panels in all, as 96 pieces, and one cap.")
}

test "strips can make more lines than there are rows and tissues, and they all show" {
  set_time_limit(3m)
  var design = Design { segments: 72, rows: 24, cuts_strips: true }
  for segment in 0..72 {
    for row in 0..24 {
      tissue = Tissue.all[(row / (1 + segment / 16) + segment) % 16]
      design.patches[Panel { row, segment }] = tissue
    }
  }

  lots = cutting_list(plan_of(design))
  expect lots.size > 24 * 16 + 2
  expect open_pattern(design).count(css(".cutting tbody tr")) == lots.size
}

test "the seam lengths that are shown match from row to row" {
  tab = open_pattern(sampler)
  lines =
    tab.texts(css(".seams tbody tr")).map(line => line.split(' ').list().map(cell => "{cell}"))
  expect lines.map(line => line[0]).join("") == "ABCDEF"
  expect lines[0][1] == "61.7" and lines[5][2] == "13.9"
  for row in 1..6 {
    expect lines[row][1] == lines[row - 1][2] and lines[row][3] == lines[row][4]
  }
}

test "the side that is shown for a row is the length of its seam on the balloon" {
  seam = Balloon(sampler).envelope.seam
  sides = List.filled_by(6, row => {
    var length = 0.0
    for step in row * steps_per_row..(row + 1) * steps_per_row {
      length += (seam[step + 1] - seam[step]).length()
    }

    length.to_fixed(1)
  })

  tab = open_pattern(sampler)
  expect tab.texts(css(".seams td:nth-child(4)")) == sides
  expect tab.texts(css(".seams td:nth-child(5)")) == sides
}
