// The pattern's two tables. They can be sorted but not filtered, so a printout has every line.
import fields
import extra/data_table
import ../rules/cutting { Lot, cap_tissue, cutting_list }
import ../rules/grid { Row, row_letter }
import ../rules/plan { Plan }
import ../rules/template { Template, edge_length, templates }
import ../rules/tissue { Tissue }
import ../studio
import ./chart { Symbol }
import ./shopping_list { describe_shortfall }

// The cap has no row, so it sorts after them all.
pub data CuttingLine { tissue: Tissue, row: Text?, count: Int, segments: Text }
pub CuttingLine is fields.Fields

fn CuttingLine.new(lot: Lot) -> CuttingLine {
  CuttingLine {
    tissue: lot.tissue,
    row: lot.rows.label(),
    count: lot.segments.size,
    segments: lot.segment_list(),
  }
}

fn CuttingLine.row_name(self) -> Text { @row else "Cap" }

fn cutting_lines(plan: Plan) -> List<CuttingLine> {
  // All that has a template is cut. There's a line for each lot of pieces, and one for the cap.
  spec lots = cutting_list(plan)
  claim result.size == lots.size + 1
  claim every i, lot in lots {
    line = result[i]
    line.tissue == lot.tissue and line.row == lot.rows.label() and line.count == lot.segments.size
  }

  claim result.count(line => line.row is none) == 1
  claim every line in result {
    if line.row is none { line.tissue == cap_tissue(plan.balloon) and line.count == 1 }
  }

  cap = CuttingLine { tissue: cap_tissue(plan.balloon), row: none, count: 1, segments: "" }
  cutting_list(plan).map(lot => CuttingLine(lot)) + [cap]
}

pub view CuttingList() {
  live lines = cutting_lines(studio.plan)
  live pieces = @lines.filter(line => line.row is not none).sum(line => line.count)
  live panels = cutting_list(studio.plan).sum(lot => lot.panel_count())
  live columns = [
    data_table.column("tissue", "Tissue"),
    data_table.column("row", "Row"),
    data_table.column("count", "Cut", numeric: true),
    data_table.column("segments", "For segments", sortable: false),
  ]
  var query = one_page
  live table = data_table.table(
    @lines,
    line => "{line.row_name()} {line.tissue.name}",
    @columns,
    @query,
    default_sort: "tissue",
    on.query: @query = value,
  )

  <h2>"Cutting list"</h2>
  <p id="cutting-total">
    "Cut {@panels.with_commas()} panels in all, as {@pieces.with_commas()} pieces, and one cap. "
    if studio.plan.has_strips() {
      "A single panel has the template for its row, and a strip is traced from the whole segment's."
    } else {
      "Each panel has the template for its row."
    }
  </p>
  if not studio.shopping.is_enough() {
    <p class="shortfall">
      {describe_shortfall(studio.shopping, cap: "The cap")}
      " of {studio.design.sheet.width_cm} by {studio.design.sheet.length_cm} cm."
    </p>
  }
  <data_table.Table class="cutting" table={@table} label="Cutting list" cards={false}>
    view cell(line, field) {
      if field == "tissue" {
        <Symbol tissue={line.tissue}/>" {line.tissue.label}"
      } else if field == "row" {
        {line.row_name()}
      } else {
        {@table.cell_text(line, field)}
      }
    }
  </data_table.Table>
}

// No balloon has more lines than this, of which one is the cap's.
const one_page = data_table.Query { page_size: grid.max_rows * grid.max_segments + 1 }

pub data SeamLine { row: Text, bottom: Text, top: Text, left: Text, right: Text }
pub SeamLine is fields.Fields

fn SeamLine.new(row: Row, template: Template) -> SeamLine {
  SeamLine {
    row: row_letter(row),
    bottom: edge_length(template.bottom()).to_fixed(1),
    top: edge_length(template.top()).to_fixed(1),
    left: edge_length(template.left).to_fixed(1),
    right: edge_length(template.right).to_fixed(1),
  }
}

pub view SeamLengths() {
  live flat = templates(studio.balloon.envelope)
  live lines = List.filled_by(@flat.size, row => SeamLine(row, @flat[row]))
  live columns = [
    data_table.column("row", "Row", sortable: false),
    data_table.column("bottom", "Bottom", sortable: false, numeric: true),
    data_table.column("top", "Top", sortable: false, numeric: true),
    data_table.column("left", "Left", sortable: false, numeric: true),
    data_table.column("right", "Right", sortable: false, numeric: true),
  ]
  live table = data_table.table(@lines, line => line.row, @columns, one_page)

  <h3>"Seam lengths"</h3>
  <p>
    "These are in millimeters, along the dashed lines. Each row's top matches the next row's bottom, and each panel's right edge matches its neighbor's left."
  </p>
  <data_table.Table class="seams" table={@table} label="Seam lengths" cards={false}/>
}
