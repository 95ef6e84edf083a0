// The tissue to buy, as both the pattern and the Make tab show it.
import fields
import extra/data_table
import ../rules/cutting { Cutout, Lot }
import ../rules/layout { Shopping }
import ../rules/tissue { Tissue }
import ../studio
import ./chart { Symbol }

pub data ShoppingLine { tissue: Tissue, sheets: Int }
pub ShoppingLine is fields.Fields

fn shopping_lines(shopping: Shopping) -> List<ShoppingLine> {
  // Each tissue's line has all the sheets that are laid out, and none that's needed is left off.
  claim every line in result {
    line.sheets == shopping.sheets_of(line.tissue) and line.sheets > 0
  }

  claim every tissue: Tissue {
    if shopping.sheets_of(tissue) > 0 { result.any(line => line.tissue == tissue) }
  }

  lines = Tissue.all.map(tissue => ShoppingLine { tissue, sheets: shopping.sheets_of(tissue) })
  lines.filter(line => line.sheets > 0)
}

// As in "16 panels fit no sheet".
pub fn describe_shortfall(shopping: Shopping) -> Text {
  require not shopping.is_enough()

  count = shopping.panels_left_out()
  if count == 0 { return "the cap fits no sheet" }
  if shopping.leaves_out_cap() { return "{count.with_noun("panel")} and the cap fit no sheet" }
  "{count.with_noun("panel fits", "panels fit")} no sheet"
}

pub view ShoppingList() {
  live sheet = studio.design.sheet
  live lines = shopping_lines(studio.shopping)
  live total = @lines.sum(line => line.sheets)
  live is_enough = studio.shopping.is_enough()
  live columns = [
    data_table.column("tissue", "Tissue", sortable: false),
    data_table.column("sheets", "Sheets", sortable: false, numeric: true),
  ]
  live table = data_table.table(@lines, line => "{line.tissue.name}", @columns)

  <div class="shopping">
    <p class="total">
      "Buy "<b>{@total.with_noun("sheet", "sheets")}</b>
      if @is_enough { " in all" }
      ", {@sheet.width_cm} cm wide by {@sheet.length_cm} cm long."
      if not @is_enough {
        " That isn't enough, since {describe_shortfall(studio.shopping)}."
      }
    </p>
    if not @is_enough { <Misfits lots={studio.shopping.misfits}/> }
    if not @lines.is_empty() {
      <data_table.Table table={@table} label="Shopping list" cards={false}>
        view cell(line, field) {
          if field == "tissue" {
            <Symbol tissue={line.tissue}/>" {line.tissue.label}"
          } else {
            {@table.cell_text(line, field)}
          }
        }
      </data_table.Table>
    }
  </div>
}

view Misfits(lots: [Lot]) {
  <div class="misfits alert warning">
    <p>
      <strong>"Too large for a sheet. "</strong>
      "These are in the cutting list, but no tissue is counted for them, and they aren't laid out. Each size is a width by a length."
    </p>
    <ul>
      for i, lot in lots key i { <li>{describe(lot)}</li> }
    </ul>
  </div>
}

fn describe(lot: Lot) -> Text {
  Cutout { tissue, form, box } = lot.cutout
  size = "{box.width} by {box.height} mm"
  match form {
    :piece(rows) => "{tissue.label}, row {rows.label()}: {lot.count().with_noun("panel")}, {size}"
    :cap => "{tissue.label}: 1 cap, {size}"
  }
}
