const even_heights: List<F64> = [0.0, 1.0, 2.0, 3.0, 4.0, 5.0]

// Twelve segments and six rows, with the crown's row first. A tissue shows as its initial.
fn picture(layer: Layer, heights: List<F64> = even_heights) -> List<Text> {
  cloth = Cloth { segments: 12, rows: 6, heights }
  List.filled_by(6, line => {
    List.filled_by(12, segment => initial(layer.tissue_at(cloth, 5 - line, segment))).join("")
  })
}

fn initial(tissue: Tissue?) -> Text { (tissue?.label else ".")[..1] }

test "a spiral climbs to the right, and five repeats snap to four" {
  expect picture(Layer { motif: :spiral, tissues: [:cherry, :lemon], repeats: 5 }) == [
    "L.CL.CL.CL.C",
    ".CL.CL.CL.CL",
    "CL.CL.CL.CL.",
    "L.CL.CL.CL.C",
    ".CL.CL.CL.CL",
    "CL.CL.CL.CL.",
  ]
}

test "a flipped spiral climbs to the left, by longer steps where the rows are narrow" {
  layer = Layer { motif: :spiral, tissues: [:navy], repeats: 1, thickness: 2, is_flipped: true }
  expect picture(layer, heights: [-5.2, -3.1, -1.1, 0.0, 1.0, 2.1]) == [
    ".....NN.....",
    "......NN....",
    ".......NN...",
    "........NN..",
    "..........NN",
    "NN..........",
  ]
}

test "the least lean takes a step on every second row" {
  layer = Layer { motif: :spiral, tissues: [:navy], repeats: 2, lean: 1 }
  expect picture(layer, heights: [-2.04, -1.01, 0.0, 1.01, 2.04, 3.1]) == [
    "..N.....N...",
    "..N.....N...",
    ".N.....N....",
    ".N.....N....",
    "N.....N.....",
    "N.....N.....",
  ]
}

test "chevrons zigzag round the balloon, with a gap between sets" {
  expect picture(Layer { motif: :chevrons, tissues: [:cherry, :lemon], repeats: 2, gap: 3 }) == [
    "C.....C.....",
    "...L.....L..",
    "..LCL...LCL.",
    ".LC.CL.LC.CL",
    "LC...CLC...C",
    "C.....C.....",
  ]
}

test "on rows that are half as wide, a chevron takes two segments to climb a row" {
  layer = Layer { motif: :chevrons, tissues: [:cherry, :lemon], repeats: 1, gap: 9 }
  expect picture(layer, heights: [0.0, 2.0, 4.0, 6.0, 8.0, 10.0]) == [
    "............",
    "......L.....",
    "....LLCLL...",
    "..LLCC.CCLL.",
    "LLCC.....CCL",
    "CC.........C",
  ]
}

test "diamonds stand on the layer's first row, with the first color at their centers" {
  span = Span.of_rows(1, 4, 6)
  expect picture(Layer { motif: :diamonds, tissues: [:cherry, :lemon], repeats: 2, span }) == [
    "............",
    "............",
    "L.....L.....",
    "CL...LCL...L",
    "L.....L.....",
    "............",
  ]
}

test "on rows that are half as wide, a diamond takes more segments" {
  layer = Layer { motif: :diamonds, tissues: [:cherry, :lemon], repeats: 1 }
  expect picture(layer, heights: [0.0, 2.0, 4.0, 6.0, 8.0, 10.0]) == [
    "............",
    "............",
    "............",
    "LL.........L",
    "CCLL.....LLC",
    "LL.........L",
  ]
}

test "stripes run straight up" {
  layer = Layer { motif: :stripes, tissues: [:teal, :ivory], repeats: 2, thickness: 2 }
  expect picture(layer) == List.filled(6, "TTII..TTII..")
}

test "checks of one color alternate with what's beneath" {
  expect picture(Layer { motif: :checks, tissues: [:black], repeats: 3, thickness: 2 }) == [
    "BB..BB..BB..",
    "BB..BB..BB..",
    "..BB..BB..BB",
    "..BB..BB..BB",
    "BB..BB..BB..",
    "BB..BB..BB..",
  ]
}

test "bands keep within the layer's rows" {
  span = Span.of_rows(1, 4, 6)
  expect picture(Layer { motif: :bands, tissues: [:rose, :violet], gap: 1, span }) == [
    "............",
    "RRRRRRRRRRRR",
    "............",
    "VVVVVVVVVVVV",
    "RRRRRRRRRRRR",
    "............",
  ]
}

// This looks outward from the count that was wanted, and doesn't use repeat.stet.
fn nearest_divisor(wanted: Int, segments: Int) -> Int {
  for distance in 0..wanted {
    for count in [wanted - distance, wanted + distance] {
      if segments % count == 0 { return count }
    }
  }

  panic("1 divides anything")
}

// How many times the layer looks the same as the balloon makes one whole turn.
fn times_round(layer: Layer, segments: SegmentCount) -> Int {
  cloth = Cloth { segments, rows: 6, heights: even_heights }
  columns = List.filled_by(segments, segment => {
    (layer.tissue_at(cloth, 0, segment), layer.tissue_at(cloth, 1, segment))
  })

  var times = 0
  for turn in 0..segments {
    if columns[turn..] == columns[..segments - turn]
        and columns[..turn] == columns[segments - turn..] {
      times += 1
    }
  }

  times
}

test "each motif comes round exactly the snapped number of times, on any number of segments" {
  motif = each(Motif.spiral, :chevrons, :diamonds, :stripes, :checks)
  for segments in grid.min_segments..=grid.max_segments {
    for repeats in 1..=repeat.most_wanted {
      layer = Layer { motif, tissues: [:cherry], repeats, gap: max_gap, lean: 3 }
      expect times_round(layer, segments) == nearest_divisor(repeats, segments)
    }
  }
}

test "a tissue that's crowded out twice is named once" {
  layer = Layer { motif: :spiral, tissues: [:ivory, :sky, :sky], repeats: 3, thickness: 4 }
  expect layer.crowded_out(Cloth { segments: 12, rows: 6, heights: even_heights }) == [:sky]
}

test "each of a layer's tissues is either on the balloon or crowded out, once" (layer: Layer) {
  cloth = Cloth { segments: 12, rows: 6, heights: even_heights }
  shown = List.filled_by(72, i => layer.tissue_at(cloth, i / 12, i % 12))
  named = layer.crowded_out(cloth)
  for tissue in Tissue.all {
    is_missing = layer.tissues.has(tissue) and not shown.has(tissue)
    expect named.count(it => it == tissue) == if is_missing { 1 } else { 0 }
  }
}
