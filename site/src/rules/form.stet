// All that's cut from tissue, and every template, has one of these forms.
import ./grid { Row, Run }

// A piece has one row if it's a single panel, and several if it's a strip.
pub type Form = piece(Run) | cap

pub fn Form.single(row: Row) -> Form { :piece(Run { first: row, last: row }) }

pub fn Form.is_strip(self) -> Bool { self is :piece(rows) and rows.is_strip() }

pub fn Form.panel_count(self) -> Int {
  match self {
    :piece(rows) => rows.row_count()
    :cap => 0
  }
}

pub fn Form.label(self) -> Text {
  match self {
    :piece(rows) => rows.label()
    :cap => "Cap"
  }
}
