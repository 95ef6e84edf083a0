// The cutting list gathers all that has to be cut into lots, each of one tissue and one form.
import ./balloon { Balloon }
import ./form { Form }
import ./grid { Panel, Segment }
import ./plan { Plan, box_of }
import ./stencil { Extent, cutting_box }
import ./template { cap_outline }
import ./tissue { Tissue }

// One thing to cut, with the box that it takes on a sheet of tissue.
pub data Cutout { tissue: Tissue, form: Form, box: Extent }

// A lot of pieces has one for each of its segments. The cap is in no segment.
pub data Lot { cutout: Cutout, segments: List<Segment> }

pub fn Lot.count(self) -> Size {
  claim result == if @cutout.form is :piece(_) { @segments.size } else { 1 }

  if @cutout.form == :cap { 1 } else { @segments.size }
}

pub fn Lot.panel_count(self) -> Int {
  // The cap is in no count of panels.
  claim result == if @cutout.form is :piece(rows) { @segments.size * rows.row_count() } else { 0 }

  @count() * @cutout.form.panel_count()
}

// How many of the listed pieces have this panel in them.
spec fn times_listed(lots: [Lot], panel: Panel) -> Int {
  lots.sum(lot => {
    if lot.cutout.form is :piece(rows) and rows.has(panel.row) {
      lot.segments.count(listed => listed == panel.segment)
    } else {
      0
    }
  })
}

spec fn is_on(balloon: Balloon, panel: Panel) -> Bool {
  panel.row < balloon.envelope.rows and panel.segment < balloon.envelope.segments
}

spec fn is_cut_rightly(lot: Lot, plan: Plan) -> Bool {
  Cutout { tissue, form, box } = lot.cutout
  match form {
    :piece(rows) => lot.segments.size > 0
      and rows.last < plan.balloon.envelope.rows
      and box == box_of(plan.flat, rows)
      and every segment in lot.segments {
        segment < plan.balloon.envelope.segments and every row in rows.first..=rows.last {
          plan.runs[segment][row] == rows and plan.balloon.tissues[row][segment] == tissue
        }
      }
    :cap =>
      tissue == cap_tissue(plan.balloon) and box == cutting_box(cap_outline(plan.balloon.envelope))
  }
}

spec fn are_distinct(lots: [Lot]) -> Bool {
  every later in 0..lots.size {
    every earlier in 0..later {
      (one, other) = (lots[earlier].cutout, lots[later].cutout)
      one.form != other.form or one.tissue != other.tissue
    }
  }
}

// The lots come in the order of their lowest rows, from the mouth up, and then the cap.
pub fn cutting_list(plan: Plan) -> List<Lot> {
  // Every panel of the balloon is in exactly one listed piece, and nothing else is listed.
  claim every panel: Panel {
    times_listed(result, panel) == if is_on(plan.balloon, panel) { 1 } else { 0 }
  }

  // The cap is listed exactly once too.
  claim result.count(lot => lot.cutout.form == :cap) == 1

  // Nobody cuts anything in the wrong color or the wrong shape.
  claim every lot in result { is_cut_rightly(lot, plan) }

  // The printed table tells its lines apart by form and tissue, so no two lots may share both.
  claim are_distinct(result)

  var lots = List<Lot>()
  for row in 0..plan.balloon.envelope.rows {
    for segment in 0..plan.balloon.envelope.segments {
      invariant is_listed_up_to(lots, plan, row, segment)
      invariant are_distinct(lots)
      invariant every lot in lots { lot.cutout.form != :cap and is_cut_rightly(lot, plan) }

      next = Panel { row, segment }
      if plan.run_of(next).first == row { add_piece(edit lots, plan, next) }
    }
  }

  box = cutting_box(cap_outline(plan.balloon.envelope))
  cap = Cutout { tissue: cap_tissue(plan.balloon), form: :cap, box }
  lots.push(Lot { cutout: cap, segments: [] })
  lots
}

// A panel is listed along with the lowest one of its piece.
spec fn is_listed_up_to(lots: [Lot], plan: Plan, row: Int, segment: Int) -> Bool {
  every panel: Panel {
    times_listed(lots, panel)
      == if is_on(plan.balloon, panel) {
        lowest = plan.runs[panel.segment][panel.row].first
        if lowest < row or (lowest == row and panel.segment < segment) { 1 } else { 0 }
      } else {
        0
      }
  }
}

fn add_piece(edit lots: List<Lot>, plan: Plan, lowest: Panel) {
  (tissue, rows) = (plan.balloon.tissue_of(lowest), plan.run_of(lowest))
  form: Form = :piece(rows)
  if lots.find_last_where(lot => lot.cutout.form == form and lot.cutout.tissue == tissue)
      is some(at) {
    lots[at].segments.push(lowest.segment)
  } else {
    cutout = Cutout { tissue, form, box: box_of(plan.flat, rows) }
    lots.push(Lot { cutout, segments: [lowest.segment] })
  }
}

// The cap takes the tissue that most panels of the top row have. A tie goes to the one that comes
// first from segment 1.
pub fn cap_tissue(balloon: Balloon) -> Tissue {
  spec top_row = balloon.tissues[balloon.envelope.rows - 1]
  claim every other: Tissue { panels_of(other, top_row) <= panels_of(result, top_row) }
  claim any first in 0..top_row.size {
    top_row[first] == result and every earlier in 0..first {
      panels_of(top_row[earlier], top_row) < panels_of(result, top_row)
    }
  }

  top = balloon.tissues[balloon.envelope.rows - 1]
  top.max_by(tissue => top.count(other => other == tissue)) else panic("a row has no panels")
}

spec fn panels_of(tissue: Tissue, row: [Tissue]) -> Int { row.count(other => other == tissue) }

// The lot's segments as a person counts them, with streaks shortened, as in "1–3, 7".
pub fn Lot.segment_list(self) -> Text {
  streaks = grid.streaks(@segments.map(segment => segment + 1))
  streaks
    .map(((first, last)) => if first == last { "{first}" } else { "{first}–{last}" })
    .join(", ")
}
