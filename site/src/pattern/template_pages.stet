// The pages of templates. Their unit is the millimeter, and they print at true size.
import ../rules/cutting { cap_tissue }
import ../rules/grid { row_letter }
import ../rules/stencil { Line, Stencil, Stretch }
import ../rules/paper { StencilPage, Tile, printable_height, printable_width }
import ../studio
import ../svg { svg_points }

const ruler_mm = 50

// In a row that has fewer millimeters than this, a mark's words would run into the row's letter.
const least_room_for_words = 10.5

pub view TemplatePage(page: StencilPage, stencils: [Stencil], number: Int, count: Int) {
  <div class="headroom">
    <header>
      <div>
        <h2>"Templates, {number} of {count}"</h2>
        <p>"Cut on the solid line, and join on the dashed one."</p>
      </div>
      <Ruler/>
      if page.tile is some(tile) {
        <p class="tiling">{describe(tile, stencils[page.stencils[0].stencil])}</p>
      }
    </header>
  </div>
  <svg
    class="sheet"
    viewBox="0 0 {printable_width} {printable_height}"
    role="img"
    aria-label="Template sheet {number}"
  >
    for placed in page.stencils key placed.stencil {
      <g transform="translate({placed.x} {placed.y})">
        <Drawing stencil={stencils[placed.stencil]}/>
      </g>
    }
    if page.tile is not none {
      <rect class="frame" width={printable_width} height={printable_height}/>
    }
  </svg>
}

fn name_of(stencil: Stencil) -> Text {
  match stencil.form {
    :piece(rows) if rows.is_strip() => "Whole segment"
    :piece(rows) => "Row {rows.label()}"
    :cap => stencil.form.label()
  }
}

fn describe(tile: Tile, stencil: Stencil) -> Text {
  "{name_of(stencil)}: this sheet is {tile.column + 1} of {tile.columns} across, and "
    + "{tile.line + 1} of {tile.lines} down. Trim to the frames, and tape them edge to edge."
}

view Drawing(stencil: Stencil) {
  live center = stencil.center()
  live to_cut = match stencil.form {
    :piece(rows) if rows.is_strip() => ""
    :piece(rows) => ", cut {studio.plan.singles_in(rows.first)}"
    :cap => ", cut 1 in {cap_tissue(studio.balloon).label}"
  }

  <text class="caption" x={@center.x} y="4">"{name_of(stencil)}{@to_cut}"</text>
  <polygon class="cut" points={svg_points(stencil.cut)}/>
  <polygon class="seam-line" points={svg_points(stencil.seam)}/>
  for i, notch in stencil.notches key i {
    reach = (notch.x - @center.x).sign() * 4.5
    <path d="M {notch.x} {notch.y} l {reach} -1 v 2 z"/>
  }
  match stencil.form {
    :piece(rows) if rows.is_strip() => <Rows stretches={stencil.stretches()} middle={@center.x}/>
    :piece(rows) => <g transform="translate({@center.x} {@center.y})">
      <text class="letter" y="1.5">{rows.label()}</text>
      <path class="arrow" d="M 0 -2.5 v -4 m -1.2 1.6 l 1.2 -1.6 l 1.2 1.6"/>
    </g>
    :cap => <circle cx={@center.x} cy={@center.y} r="0.8"/>
  }
}

// The letter of each row of a whole segment, and what's drawn where one row meets the next.
view Rows(stretches: [Stretch], middle: F64) {
  for row, above in stretches key row {
    <g>
      <text class="letter" x={middle} y={(above.bottom.left.y + above.top.left.y) / 2.0 + 1.5}>
        {row_letter(row)}
      </text>
      if row > 0 {
        below = stretches[row - 1]
        <polyline
          class="seam-line join"
          points={svg_points([above.bottom.left, above.bottom.right])}
        />
        <Mark line={above.start} inward={-1.0} words="from {row_letter(row)}" across={below}/>
        <Mark line={below.end} inward={1.0} words="to {row_letter(row - 1)}" across={above}/>
      }
    </g>
  }
}

// Where a strip's end is cut, which is across the row beyond it. The arrowheads point into the
// strip, and that's down the paper if `inward` is 1.
view Mark(line: Line, inward: F64, words: Str, across: Stretch) {
  live middle = line.left.mix(line.right, 0.5)

  <g class="end-mark">
    <polyline points={svg_points([line.left, line.right])}/>
    for side, x in [line.left.x + 1.8, line.right.x - 1.8] key side {
      <path d="M {x - 0.8} {@middle.y} h 1.6 l -0.8 {1.4 * inward} z"/>
    }
    if across.bottom.left.y - across.top.left.y >= least_room_for_words {
      <text x={@middle.x} y={@middle.y + 0.9 + 2.3 * inward}>{words}</text>
    }
  </g>
}

view Ruler() {
  <div class="ruler" style.width="{100.0 * F64(ruler_mm) / F64(printable_width)}%">
    <svg viewBox="0 0 {ruler_mm} 3" aria-hidden="true">
      <path class="arrow" d="M 0 3 H {ruler_mm}"/>
      for mark in 0..=ruler_mm by 10 { <path class="arrow" d="M {mark} 0 V 3"/> }
    </svg>
    "This should print {ruler_mm} mm long."
  </div>
}
