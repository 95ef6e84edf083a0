type Side = Int where 1 <= it <= 500

// How many square millimeters two placed boxes share.
fn overlap(one: PlacedStencil, one_box: Extent, other: PlacedStencil, other_box: Extent) -> Int {
  across = min(one.x + one_box.width, other.x + other_box.width) - max(one.x, other.x)
  down = min(one.y + one_box.height, other.y + other_box.height) - max(one.y, other.y)
  max(across, 0) * max(down, 0)
}

test "all of every stencil is printed once, and none covers another" (sides: List<(Side, Side)>) {
  shrink = each(1, 4)
  boxes = sides.map(((width, height)) => Extent {
    width: width.ceil_div(shrink),
    height: height.ceil_div(shrink),
  })

  (corner, paper) = (PlacedStencil { stencil: 0, x: 0, y: 0 }, Extent { width: 180, height: 222 })
  var printed = List.filled(boxes.size, 0)
  for page in arrange(boxes) {
    expect not page.stencils.is_empty()
    for i, one in page.stencils {
      printed[one.stencil] += overlap(one, boxes[one.stencil], corner, paper)
      for other in page.stencils[..i] {
        expect overlap(one, boxes[one.stencil], other, boxes[other.stencil]) == 0
      }
    }
  }

  expect printed == boxes.map(box => box.width * box.height)
}

test "a stencil that just fits has one page, and a larger one is tiled" {
  pages = arrange([Extent { width: 180, height: 222 }, Extent { width: 200, height: 244 }])
  expect pages.map(page => (page.stencils[0].x, page.stencils[0].y))
    == [(0, 0), (80, 100), (-100, 100), (80, -122), (-100, -122)]
  expect pages[0].tile is none
  expect pages[2].tile == Tile { column: 1, line: 0, columns: 2, lines: 2 }
}
