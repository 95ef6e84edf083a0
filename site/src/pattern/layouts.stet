// The scale drawings of where each piece goes on the tissue.
import ../rules/layout { Stack }
import ../rules/paper { Tile }
import ../rules/sketch { Sketch, sketches, type_size }
import ../studio
import ./chart { Symbol }

pub view Layouts() {
  live stacks = studio.shopping.stacks
  live drawings = @stacks.map(stack => sketches(stack.layout, studio.design.sheet))

  if not @stacks.is_empty() {
    <h3>"Layouts"</h3>
    <p>
      "Each box holds one piece, with its allowance, and is named by its rows. Lay its template upright in it, with the sheet's length running up and down, since tissue has a grain."
      if @drawings.any(tiles => tiles.any(sketch => is_tiled(sketch.tile))) {
        " Where a sheet is drawn in parts, the bare ones are left out, and a box that shows in two is named in just one."
      }
    </p>
  }
  for i, stack in @stacks key i {
    for j, sketch in @drawings[i] key j {
      <figure class="layout">
        <figcaption>
          <b><Symbol tissue={stack.layout.tissue}/>" {title(stack, @stacks[..i])}"</b>
          "{how_many(stack)} Scale 1:{sketch.shrink}.{which_tile(sketch.tile)}"
        </figcaption>
        <Drawing sketch={sketch} stack={stack}/>
      </figure>
    }
  }
}

// Each tissue's sheets are numbered, so that it's plain when two drawings are of the same one.
fn title(stack: Stack, earlier: [Stack]) -> Text {
  tissue = stack.layout.tissue
  used = earlier.filter(it => it.layout.tissue == tissue).sum(it => it.sheets)
  if stack.sheets == 1 { return "{tissue.label}, sheet {used + 1}" }
  "{tissue.label}, sheets {used + 1}–{used + stack.sheets}"
}

fn how_many(stack: Stack) -> Text {
  if stack.sheets == 1 { "One sheet." } else { "Stack {stack.sheets}." }
}

fn is_tiled(tile: Tile) -> Bool { tile.columns * tile.lines > 1 }

fn which_tile(tile: Tile) -> Text {
  if not is_tiled(tile) { return "" }
  " Part {tile.column + 1} of {tile.columns} across, and {tile.line + 1} of {tile.lines} down."
}

view Drawing(sketch: Sketch, stack: Stack) {
  live area = sketch.area
  live sheet = studio.design.sheet

  <svg
    viewBox="{@area.left} {@area.top} {@area.width} {@area.height}"
    style.width="{F64(@area.width) / F64(sketch.shrink)}mm"
    role="img"
    aria-label="Layout on {stack.layout.tissue.label} tissue"
    font-size={type_size * F64(sketch.shrink)}
    stroke-width={0.2 * F64(sketch.shrink)}
  >
    // The outer half of this line is beyond the drawing's edge.
    <rect
      class="tissue"
      width={10 * @sheet.width_cm}
      height={10 * @sheet.length_cm}
      stroke-width={0.6 * F64(sketch.shrink)}
    />
    <g class="boxes" fill={stack.layout.tissue.hex}>
      for i, placed in sketch.cutouts key i {
        <rect
          x={placed.x}
          y={placed.y}
          width={placed.cutout.box.width}
          height={placed.cutout.box.height}
        />
      }
    </g>
    for i, name in sketch.names key i {
      <text transform="translate({name.x} {name.y}) rotate({if name.is_turned { -90 } else { 0 }})">
        {name.text}
      </text>
    }
  </svg>
}
