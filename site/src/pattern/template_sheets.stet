// The sheets of templates. Their unit is the millimeter, and they print at true size.
import ../rules/cutting { cap_tissue }
import ../rules/grid { row_letter }
import ../rules/stencil { Stencil }
import ../rules/sheets { Sheet, Tile, sheet_height, sheet_width }
import ../studio
import ../views/outline { svg_points }

const ruler_mm = 50

pub view TemplateSheet(sheet: Sheet, stencils: [Stencil], number: Int, count: Int) {
  <header>
    <div>
      <h2>"Templates, {number} of {count}"</h2>
      <p>"Cut on the solid line, and join on the dashed one."</p>
    </div>
    <Ruler/>
  </header>
  if sheet.tile is some(tile) {
    <p class="tiling">{describe(tile, stencils[sheet.placements[0].stencil])}</p>
  }
  <svg
    class="sheet"
    viewBox="0 0 {sheet_width} {sheet_height}"
    role="img"
    aria-label="Template sheet {number}"
  >
    for placement in sheet.placements key placement.stencil {
      <g transform="translate({placement.x} {placement.y})">
        <Drawing stencil={stencils[placement.stencil]}/>
      </g>
    }
    if sheet.tile is not none {
      <rect class="frame" width={sheet_width} height={sheet_height}/>
    }
  </svg>
}

fn name_of(stencil: Stencil) -> Text {
  if stencil.row is some(row) { "Row {row_letter(row)}" } else { "Cap" }
}

fn describe(tile: Tile, stencil: Stencil) -> Text {
  "{name_of(stencil)}: this sheet is {tile.column + 1} of {tile.columns} across, and "
    + "{tile.line + 1} of {tile.lines} down. Trim to the frames, and tape them edge to edge."
}

view Drawing(stencil: Stencil) {
  live center = stencil.center()
  live to_cut = if stencil.row is none {
    "1 in {cap_tissue(studio.balloon).label}"
  } else {
    "{studio.design.segments}"
  }

  <text class="caption" x={@center.x} y="4">"{name_of(stencil)}, cut {@to_cut}"</text>
  <polygon class="cut" points={svg_points(stencil.cut)}/>
  <polygon class="seam-line" points={svg_points(stencil.seam)}/>
  for i, notch in stencil.notches key i {
    reach = (notch.x - @center.x).sign() * 4.5
    <path d="M {notch.x} {notch.y} l {reach} -1 v 2 z"/>
  }
  <g transform="translate({@center.x} {@center.y})">
    if stencil.row is some(row) {
      <text class="letter" y="1.5">{row_letter(row)}</text>
      <path class="arrow" d="M 0 -2.5 v -4 m -1.2 1.6 l 1.2 -1.6 l 1.2 1.6"/>
    } else {
      <circle r="0.8"/>
    }
  </g>
}

view Ruler() {
  <div class="ruler" style.width="{100.0 * F64(ruler_mm) / F64(sheet_width)}%">
    <svg viewBox="0 0 {ruler_mm} 3" aria-hidden="true">
      <path class="arrow" d="M 0 3 H {ruler_mm}"/>
      for mark in 0..=ruler_mm by 10 { <path class="arrow" d="M {mark} 0 V 3"/> }
    </svg>
    "This should print {ruler_mm} mm long."
  </div>
}
