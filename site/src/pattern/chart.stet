// The assembly chart, which has a square for each panel.
import ../rules/grid { row_letter }
import ../rules/tissue { Tissue }
import ../studio

// A wider chart is split into blocks, so that its squares stay large enough to read.
const most_columns = 24

// A square's side, and where its text stands, in the drawing's units.
const side = 20
const middle = side / 2
const baseline = 14

pub view Chart() {
  live segments = studio.design.segments
  live blocks = @segments.ceil_div(most_columns)

  <h2>"Assembly chart"</h2>
  <p>
    "This is the outside of the balloon. Each column is a segment, with the mouth at the bottom. Tick its circle when it's joined."
    if studio.plan.has_strips() {
      " Each piece has its own frame, so the squares in one frame are cut as one strip."
    }
  </p>
  for block in 0..@blocks {
    <Block first={@segments * block / @blocks} end={@segments * (block + 1) / @blocks}/>
  }
}

// The top left square is at the origin.
view Block(first: Int, end: Int) {
  live rows = studio.design.rows
  live columns = end - first
  live next = end % studio.design.segments + 1

  <figure>
    <svg
      class.framed={studio.plan.has_strips()}
      viewBox="{-side} -1 {(@columns + 2) * side} {(@rows + 2) * side}"
      style.max-height="{(@rows + 2) * 8}mm"
      role="img"
      aria-label="Chart of segments {first + 1} to {end}"
    >
      for row in reverse 0..@rows {
        <g class="chart-row" transform="translate(0 {(@rows - 1 - row) * side})">
          <text class="edge" x={-middle} y={baseline}>{row_letter(row)}</text>
          for column, tissue in studio.balloon.tissues[row][first..end] key column {
            <Square tissue={tissue} x={column * side}/>
          }
          <text class="edge" x={@columns * side + middle} y={baseline}>{row_letter(row)}</text>
        </g>
      }
      for column in 0..@columns {
        <g transform="translate({column * side} {@rows * side})">
          <text class="edge chart-number" x={middle} y={baseline}>"{first + column + 1}"</text>
          <circle cx={middle} cy={side + 5} r="5"/>
        </g>
      }
      if studio.plan.has_strips() {
        for column in 0..@columns { <Frames segment={first + column} x={column * side}/> }
      }
    </svg>
    <figcaption>
      "The right edge of segment {end} joins the left edge of segment {@next}."
    </figcaption>
  </figure>
}

// A white gap round a dark line shows on every tissue, even between two pieces of the same one.
view Frames(segment: Int, x: Int) {
  for run in studio.plan.pieces_of(segment) key run.first {
    y = (studio.design.rows - 1 - run.last) * side
    height = run.row_count() * side
    <rect class="gap" x={x} y={y} width={side} height={height}/>
    <rect class="piece" x={x + 1} y={y + 1} width={side - 2} height={height - 2}/>
  }
}

view Square(tissue: Tissue, x: Int) {
  <rect x={x} width={side} height={side} fill={tissue.hex}/>
  <text x={x + middle} y={baseline} fill={tissue.contrasting().hex}>{tissue.symbol}</text>
}

// One square by itself, to go beside a tissue's name.
pub view Symbol(tissue: Tissue) {
  <span
    class="symbol"
    aria-hidden="true"
    style.background-color={tissue.hex}
    style.color={tissue.contrasting().hex}
  >
    {tissue.symbol}
  </span>
}
