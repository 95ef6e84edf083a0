// The assembly chart, which has a square for each panel.
import ../rules/grid { row_letter }
import ../rules/tissue { Tissue }
import ../studio

// A wider chart is split into blocks, so that its squares stay large enough to read.
const most_columns = 24

pub view Chart() {
  live segments = studio.design.segments
  live blocks = @segments.ceil_div(most_columns)

  <h2>"Assembly chart"</h2>
  <p>
    "This is the outside of the balloon. Each column is a segment, with the mouth at the bottom. Tick its circle when it's joined."
  </p>
  for block in 0..@blocks {
    <Block first={@segments * block / @blocks} end={@segments * (block + 1) / @blocks}/>
  }
}

// The drawing's unit is one square, and the top left one is at the origin.
view Block(first: Int, end: Int) {
  live rows = studio.design.rows
  live columns = end - first
  live next = end % studio.design.segments + 1

  <figure>
    <svg
      viewBox="-1 -0.2 {max(@columns, 14) + 2} {@rows + 2}"
      style.max-height="{(@rows + 2) * 8}mm"
      role="img"
      aria-label="Chart of segments {first + 1} to {end}"
    >
      for row in reverse 0..@rows {
        <g class="chart-row" transform="translate(0 {@rows - 1 - row})">
          <text class="edge" x="-0.5" y="0.5">{row_letter(row)}</text>
          for column, tissue in studio.balloon.tissues[row][first..end] key column {
            <Square tissue={tissue} x={column}/>
          }
          <text class="edge" x={F64(@columns) + 0.5} y="0.5">{row_letter(row)}</text>
        </g>
      }
      for column in 0..@columns {
        <g transform="translate({column} {@rows})">
          <text class="edge chart-number" x="0.5" y="0.5">"{first + column + 1}"</text>
          <circle cx="0.5" cy="1.25" r="0.25"/>
        </g>
      }
    </svg>
    <figcaption>
      "The right edge of segment {end} joins the left edge of segment {@next}."
    </figcaption>
  </figure>
}

view Square(tissue: Tissue, x: Int) {
  <rect x={x} width="1" height="1" fill={tissue.hex}/>
  <text x={F64(x) + 0.5} y="0.5" fill={tissue.contrasting().hex}>{tissue.symbol}</text>
}

// One square by itself, to go beside a tissue's name.
pub view Symbol(tissue: Tissue) {
  <span
    class="symbol"
    aria-hidden="true"
    style.background-color={tissue.hex}
    style.color={tissue.contrasting().hex}
  >
    {tissue.symbol}
  </span>
}
