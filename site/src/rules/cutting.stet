// The cutting list gathers the panels into lots, each of which is cut from one tissue with one
// template.
import ./balloon { Balloon }
import ./grid { Panel, Row }
import ./tissue { Tissue }

pub data Lot { tissue: Tissue, row: Row, panels: List<Panel> }

spec fn times_listed(lots: [Lot], panel: Panel) -> Int {
  lots.sum(lot => lot.panels.count(listed => listed == panel))
}

spec fn is_on(balloon: Balloon, panel: Panel) -> Bool {
  panel.row < balloon.envelope.rows and panel.segment < balloon.envelope.segments
}

spec fn is_cut_rightly(lot: Lot, balloon: Balloon) -> Bool {
  lot.panels.size > 0 and every panel in lot.panels {
    is_on(balloon, panel)
      and panel.row == lot.row
      and balloon.tissues[panel.row][panel.segment] == lot.tissue
  }
}

// The lots come a row at a time, from the mouth up.
pub fn cutting_list(balloon: Balloon) -> List<Lot> {
  // Every panel of the balloon is listed exactly once, and nothing else is listed.
  claim every panel: Panel {
    times_listed(result, panel) == if is_on(balloon, panel) { 1 } else { 0 }
  }

  // Nobody cuts a panel in the wrong color or the wrong shape.
  claim every lot in result { is_cut_rightly(lot, balloon) }

  // The printed table tells its lines apart by row and tissue, so no two lots may share both.
  claim every later in 0..result.size {
    every earlier in 0..later {
      result[earlier].row != result[later].row or result[earlier].tissue != result[later].tissue
    }
  }

  var lots = List<Lot>()
  for row in 0..balloon.envelope.rows {
    for segment in 0..balloon.envelope.segments {
      invariant is_listed_up_to(lots, balloon, row, segment)

      next = Panel { row, segment }
      add_to_lot(edit lots, next, balloon.tissue_of(next))
    }
  }

  lots
}

spec fn is_listed_up_to(lots: [Lot], balloon: Balloon, row: Int, segment: Int) -> Bool {
  every panel: Panel {
    is_done = panel.row < row or (panel.row == row and panel.segment < segment)
    times_listed(lots, panel) == if is_on(balloon, panel) and is_done { 1 } else { 0 }
  }
}

fn add_to_lot(edit lots: List<Lot>, panel: Panel, tissue: Tissue) {
  if lots.find_last_where(lot => lot.row == panel.row and lot.tissue == tissue) is some(at) {
    lots[at].panels.push(panel)
  } else {
    lots.push(Lot { tissue, row: panel.row, panels: [panel] })
  }
}

// The cap takes the tissue that most panels of the top row have. A tie goes to the one that comes
// first from segment 1.
pub fn cap_tissue(balloon: Balloon) -> Tissue {
  spec top_row = balloon.tissues[balloon.envelope.rows - 1]
  claim every other: Tissue { panels_of(other, top_row) <= panels_of(result, top_row) }
  claim any first in 0..top_row.size {
    top_row[first] == result and every earlier in 0..first {
      panels_of(top_row[earlier], top_row) < panels_of(result, top_row)
    }
  }

  top = balloon.tissues[balloon.envelope.rows - 1]
  top.max_by(tissue => top.count(other => other == tissue)) else panic("a row has no panels")
}

spec fn panels_of(tissue: Tissue, row: [Tissue]) -> Int { row.count(other => other == tissue) }

// The lot's segments as a person counts them, with runs shortened, as in "1–3, 7".
pub fn Lot.segment_list(self) -> Text {
  runs = grid.runs(@panels.map(panel => panel.segment + 1))
  runs.map(((first, last)) => if first == last { "{first}" } else { "{first}–{last}" }).join(", ")
}
