// The pattern's two tables. They can be sorted but not filtered, so a printout has every line.
import fields
import extra/data_table
import ../rules/cutting { Cutout, Lot }
import ../rules/grid { Row, row_letter }
import ../rules/template { Template, edge_length, templates }
import ../rules/tissue { Tissue }
import ../studio
import ./chart { Symbol }
import ./shopping_list { describe_shortfall }

// A lot as the table takes it. `row` is only sorted by, and a blank goes last in either direction.
pub data CuttingLine { tissue: Tissue, label: Text, row: Text?, count: Int, segments: Text }
pub CuttingLine is fields.Fields

fn cutting_lines(lots: [Lot]) -> List<CuttingLine> {
  // There's a line for each lot, with its own tissue, name and count, and no other line.
  claim result.size == lots.size
  claim every i, lot in lots {
    line = result[i]
    line.tissue == lot.cutout.tissue
      and line.label == lot.cutout.form.label()
      and line.count == lot.count()
      and line.row == if lot.cutout.form is :piece(rows) { some(rows.label()) } else { none }
  }

  lots.map(lot => {
    Cutout { tissue, form, .. } = lot.cutout
    CuttingLine {
      tissue,
      label: form.label(),
      row: if form is :piece(rows) { some(rows.label()) } else { none },
      count: lot.count(),
      segments: lot.segment_list(),
    }
  })
}

pub view CuttingList() {
  live lines = cutting_lines(studio.lots)
  live pieces = studio.plan.piece_count()
  live panels = studio.lots.sum(lot => lot.panel_count())
  live columns = [
    data_table.column("tissue", "Tissue"),
    data_table.column("row", "Row"),
    data_table.column("count", "Cut", numeric: true),
    data_table.column("segments", "For segments", sortable: false),
  ]
  var query = one_page
  live table = data_table.table(
    @lines,
    line => "{line.label} {line.tissue.name}",
    @columns,
    @query,
    default_sort: "tissue",
    on.query: @query = value,
  )

  <h2>"Cutting list"</h2>
  <p id="cutting-total">
    "Cut {@panels.with_commas()} panels in all, as {@pieces.with_commas()} pieces, and one cap. "
    if studio.plan.has_strips() {
      "A single panel has the template for its row, and a strip is traced from the whole segment's."
    } else {
      "Each panel has the template for its row."
    }
  </p>
  if not studio.shopping.is_enough() {
    <p class="shortfall">
      {capitalized(describe_shortfall(studio.shopping))}
      " of {studio.design.sheet.width_cm} by {studio.design.sheet.length_cm} cm."
    </p>
  }
  <data_table.Table class="cutting" table={@table} label="Cutting list" cards={false}>
    view cell(line, field) {
      if field == "tissue" {
        <Symbol tissue={line.tissue}/>" {line.tissue.label}"
      } else if field == "row" {
        {line.label}
      } else {
        {@table.cell_text(line, field)}
      }
    }
  </data_table.Table>
}

fn capitalized(words: Str) -> Text { words[..1].upper_ascii() + words[1..] }

// No balloon has more lines than this, of which one is the cap's.
const one_page = data_table.Query { page_size: grid.max_rows * grid.max_segments + 1 }

pub data SeamLine { row: Text, bottom: Text, top: Text, left: Text, right: Text }
pub SeamLine is fields.Fields

fn SeamLine.new(row: Row, template: Template) -> SeamLine {
  SeamLine {
    row: row_letter(row),
    bottom: edge_length(template.bottom()).to_fixed(1),
    top: edge_length(template.top()).to_fixed(1),
    left: edge_length(template.left).to_fixed(1),
    right: edge_length(template.right).to_fixed(1),
  }
}

pub view SeamLengths() {
  live flat = templates(studio.balloon.envelope)
  live lines = List.filled_by(@flat.size, row => SeamLine(row, @flat[row]))
  live columns = [
    data_table.column("row", "Row", sortable: false),
    data_table.column("bottom", "Bottom", sortable: false, numeric: true),
    data_table.column("top", "Top", sortable: false, numeric: true),
    data_table.column("left", "Left", sortable: false, numeric: true),
    data_table.column("right", "Right", sortable: false, numeric: true),
  ]
  live table = data_table.table(@lines, line => line.row, @columns, one_page)

  <h3>"Seam lengths"</h3>
  <p>
    "These are in millimeters, along the dashed lines. Each row's top matches the next row's bottom, and each panel's right edge matches its neighbor's left."
  </p>
  <data_table.Table class="seams" table={@table} label="Seam lengths" cards={false}/>
}
