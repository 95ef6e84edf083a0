// The cutting list gathers the pieces into lots, each of which is cut from one tissue in one shape.
import ./balloon { Balloon }
import ./grid { Panel, Run, Segment }
import ./plan { Plan }
import ./tissue { Tissue }

// A lot has one piece for each of its segments.
pub data Lot { tissue: Tissue, rows: Run, segments: List<Segment> }

// How many of the listed pieces have this panel in them.
spec fn times_listed(lots: [Lot], panel: Panel) -> Int {
  lots.sum(lot => {
    if lot.rows.has(panel.row) { lot.segments.count(listed => listed == panel.segment) } else { 0 }
  })
}

spec fn is_on(balloon: Balloon, panel: Panel) -> Bool {
  panel.row < balloon.envelope.rows and panel.segment < balloon.envelope.segments
}

spec fn is_cut_rightly(lot: Lot, plan: Plan) -> Bool {
  lot.segments.size > 0 and every segment in lot.segments {
    segment < plan.balloon.envelope.segments
      and lot.rows.last < plan.balloon.envelope.rows
      and every row in lot.rows.first..=lot.rows.last {
        plan.runs[segment][row] == lot.rows and plan.balloon.tissues[row][segment] == lot.tissue
      }
  }
}

// The lots come in the order of their lowest rows, from the mouth up.
pub fn cutting_list(plan: Plan) -> List<Lot> {
  // Every panel of the balloon is in exactly one listed piece, and nothing else is listed.
  claim every panel: Panel {
    times_listed(result, panel) == if is_on(plan.balloon, panel) { 1 } else { 0 }
  }

  // Nobody cuts a piece in the wrong color or the wrong shape.
  claim every lot in result { is_cut_rightly(lot, plan) }

  // The printed table tells its lines apart by rows and tissue, so no two lots may share both.
  claim every later in 0..result.size {
    every earlier in 0..later {
      result[earlier].rows != result[later].rows or result[earlier].tissue != result[later].tissue
    }
  }

  var lots = List<Lot>()
  for row in 0..plan.balloon.envelope.rows {
    for segment in 0..plan.balloon.envelope.segments {
      invariant is_listed_up_to(lots, plan, row, segment)

      next = Panel { row, segment }
      rows = plan.run_of(next)
      if rows.first == row {
        add_to_lot(edit lots, plan.balloon.tissue_of(next), rows, segment)
      }
    }
  }

  lots
}

// A panel is listed along with the lowest one of its piece.
spec fn is_listed_up_to(lots: [Lot], plan: Plan, row: Int, segment: Int) -> Bool {
  every panel: Panel {
    times_listed(lots, panel)
      == if is_on(plan.balloon, panel) {
        lowest = plan.runs[panel.segment][panel.row].first
        if lowest < row or (lowest == row and panel.segment < segment) { 1 } else { 0 }
      } else {
        0
      }
  }
}

fn add_to_lot(edit lots: List<Lot>, tissue: Tissue, rows: Run, segment: Segment) {
  if lots.find_last_where(lot => lot.rows == rows and lot.tissue == tissue) is some(at) {
    lots[at].segments.push(segment)
  } else {
    lots.push(Lot { tissue, rows, segments: [segment] })
  }
}

pub fn Lot.panel_count(self) -> Int { @segments.size * @rows.row_count() }

// The cap takes the tissue that most panels of the top row have. A tie goes to the one that comes
// first from segment 1.
pub fn cap_tissue(balloon: Balloon) -> Tissue {
  spec top_row = balloon.tissues[balloon.envelope.rows - 1]
  claim every other: Tissue { panels_of(other, top_row) <= panels_of(result, top_row) }
  claim any first in 0..top_row.size {
    top_row[first] == result and every earlier in 0..first {
      panels_of(top_row[earlier], top_row) < panels_of(result, top_row)
    }
  }

  top = balloon.tissues[balloon.envelope.rows - 1]
  top.max_by(tissue => top.count(other => other == tissue)) else panic("a row has no panels")
}

spec fn panels_of(tissue: Tissue, row: [Tissue]) -> Int { row.count(other => other == tissue) }

// The lot's segments as a person counts them, with runs shortened, as in "1–3, 7".
pub fn Lot.segment_list(self) -> Text {
  runs = grid.runs(@segments.map(segment => segment + 1))
  runs.map(((first, last)) => if first == last { "{first}" } else { "{first}–{last}" }).join(", ")
}
