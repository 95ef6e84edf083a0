// Turns a design into a balloon, on which each panel has one tissue.
import palette
import ./design { Design }
import ./envelope { Envelope }
import ./font { letter_rows }
import ./grid { Panel, SegmentCount, max_segments }
import ./layer { Cloth }
import ./message { Lettering }
import ./narrowing
import ./repeat
import ./tissue { Tissue }

const max_stroke = 3

// Below this ratio of brightness, letters are hard to tell from what's behind them.
const least_contrast = 1.6

// `tissues` is indexed by row and then by segment. `stroke` is how many segments wide the strokes
// of the letters are, and `missing` has the message's characters that are left out.
pub type Balloon {
  pub readonly envelope: Envelope,
  pub readonly cloth: Cloth,
  pub readonly lettering: Lettering,
  pub readonly stroke: Size,
  pub readonly missing: List<Text>,
  pub readonly tissues: List<List<Tissue>>,
}
  claim @tissues.size == @envelope.rows
  claim every row in @tissues { row.size == @envelope.segments }
  claim @lettering.segments == @envelope.segments
  claim @lettering.first_row + letter_rows <= @envelope.rows

// Painting covers the letters, which cover the banner, which covers the layers. Each layer covers
// those after it, and the base shows only where they all leave the panel bare.
spec fn is_uppermost(
  tissue: Tissue,
  design: Design,
  cloth: Cloth,
  lettering: Lettering,
  panel: Panel,
) -> Bool {
  if design.patches.has(panel) { return design.patches.get(panel) == tissue }
  if lettering.has_ink(panel.row, panel.segment) { return design.message.ink == tissue }
  if lettering.has_banner(panel.row) and design.message.banner is not none {
    return design.message.banner == tissue
  }

  every depth in 0..=design.layers.size {
    is_uncovered = every above in 0..depth {
      design.layers[above].tissue_at(cloth, panel.row, panel.segment) is none
    }

    if is_uncovered {
      if depth == design.layers.size {
        design.base == tissue
      } else {
        if design.layers[depth].tissue_at(cloth, panel.row, panel.segment) is some(given) {
          given == tissue
        }
      }
    }
  }
}

pub fn Balloon.new(design: Design) -> Balloon {
  claim result.envelope.segments == design.segments and result.envelope.rows == design.rows

  // The lettering is this design's message, in as many copies as it snaps to.
  spec spelled = font.spell(design.message.words).columns
  spec copies = repeat.snap(design.message.copies, design.segments)
  claim message.is_spread(result.lettering.columns, spelled, result.stroke)
  claim result.lettering.copies() == copies and copies * result.lettering.period == design.segments
  claim result.lettering.first_row == design.message.first_row(design.rows)
  claim result.missing == font.spell(design.message.words).missing
  claim 1 <= result.stroke <= if design.compensates { 3 } else { 1 }

  // So the flag goes by the words that were typed.
  spec width = spelled.size * result.stroke
  spec wraps_out_of_sight = width * 360 > 150 * design.segments
  spec runs_together = width > 0 and copies * (width + 3) > design.segments
  claim result.lettering.is_too_wide() == (wraps_out_of_sight or runs_together)

  // The layers are laid out on this balloon, with compensation unless it's switched off.
  claim result.cloth.segments == design.segments and result.cloth.rows == design.rows
  claim if design.compensates {
    identical(result.cloth.heights, narrowing.mercator_heights(result.envelope))
  } else {
    identical(result.cloth.heights, narrowing.plain_heights(result.envelope))
  }

  claim every panel: Panel {
    if result.has(panel) {
      tissue = result.tissues[panel.row][panel.segment]
      is_uppermost(tissue, design, result.cloth, result.lettering, panel)
    }
  }

  // No layer or banner ever covers a letter. Only painting by hand can.
  claim every panel: Panel {
    is_letter = result.has(panel) and result.lettering.has_ink(panel.row, panel.segment)
    if is_letter and not design.patches.has(panel) {
      result.tissues[panel.row][panel.segment] == design.message.ink
    }
  }

  (segments, rows) = (design.segments, design.rows)
  envelope = Envelope(design.shape, design.height_cm, segments, rows)
  cloth = Cloth { segments, rows, heights: row_heights(design, envelope) }
  stroke = letter_stroke(design, envelope)
  lettering = design.message.lay_out(segments, rows, stroke)
  missing = font.spell(design.message.words).missing
  tissues = List.filled_by(rows, row => {
    List.filled_by(segments, segment => choose_tissue(design, cloth, lettering, Panel {
      row,
      segment,
    }))
  })

  Balloon { envelope, cloth, lettering, stroke, missing, tissues }
}

fn row_heights(design: Design, envelope: Envelope) -> List<F64> {
  if not design.compensates { return narrowing.plain_heights(envelope) }
  narrowing.mercator_heights(envelope)
}

// Letters on rows that are half as wide take twice the segments, so that they aren't pinched.
fn letter_stroke(design: Design, envelope: Envelope) -> Size {
  if not design.compensates { return 1 }
  stroke_from(design.message.first_row(design.rows), envelope)
}

fn stroke_from(first_row: Int, envelope: Envelope) -> Size {
  narrowing.pinch(envelope, first_row + letter_rows / 2).round().to_int_clamped(1, max_stroke)
}

// The stroke that the letters would have on the widest rows that they can be moved to.
pub fn Balloon.thinnest_stroke(self) -> Size {
  var thinnest = @stroke
  for first_row in 0..=@envelope.rows - letter_rows {
    thinnest = min(thinnest, stroke_from(first_row, @envelope))
  }

  thinnest
}

fn choose_tissue(design: Design, cloth: Cloth, lettering: Lettering, panel: Panel) -> Tissue {
  claim is_uppermost(result, design, cloth, lettering, panel)

  if design.patches.get(panel) is some(patch) { return patch }
  if lettering.has_ink(panel.row, panel.segment) { return design.message.ink }
  if lettering.has_banner(panel.row) and design.message.banner is some(banner) { return banner }
  for layer in design.layers {
    if layer.tissue_at(cloth, panel.row, panel.segment) is some(tissue) { return tissue }
  }

  design.base
}

pub fn Balloon.has(self, panel: Panel) -> Bool {
  claim result == (panel.row < @tissues.size and panel.segment < @tissues[panel.row].size)

  panel.row < @envelope.rows and panel.segment < @envelope.segments
}

pub fn Balloon.tissue_of(self, panel: Panel) -> Tissue { @tissues[panel.row][panel.segment] }
pub fn Balloon.panel_count(self) -> Int { @envelope.rows * @envelope.segments }

// Whether some panel of a letter is much like one that it joins, and that isn't part of a letter.
pub fn Balloon.has_faint_letters(self) -> Bool {
  (rows, segments) = (@envelope.rows, @envelope.segments)
  for row in 0..rows {
    for segment in 0..segments {
      panel = Panel { row, segment }
      if @is_faint_edge(panel, Panel { row, segment: (segment + 1) % segments }) { return true }
      if row > 0 and @is_faint_edge(panel, Panel { row: row - 1, segment }) { return true }
    }
  }

  false
}

fn Balloon.is_faint_edge(self, one: Panel, other: Panel) -> Bool {
  @lettering.has_ink(one.row, one.segment) != @lettering.has_ink(other.row, other.segment)
    and palette.contrast(@tissue_of(one).color(), @tissue_of(other).color()) < least_contrast
}

spec fn fits_on(segments: SegmentCount, design: Design, stroke: Size) -> Bool {
  width = font.spell(design.message.words).columns.size * stroke
  copies = design.message.copies
  segments % copies == 0
    and width * 360 <= 150 * segments
    and (width == 0 or copies * (width + 3) <= segments)
}

// The fewest segments on which the message could be read, with as many copies as were asked for.
pub fn segments_needed(design: Design, stroke: Size) -> SegmentCount? {
  // The number that's offered does mend the message, and takes no segments away.
  claim if result is some(offered) {
    offered >= design.segments and fits_on(offered, design, stroke)
  }

  // None that would mend it is passed over.
  claim every fewer: SegmentCount {
    if design.segments <= fewer < (result else max_segments + 1) {
      not fits_on(fewer, design, stroke)
    }
  }

  for segments in design.segments..=max_segments {
    invariant every fewer: SegmentCount {
      if design.segments <= fewer < segments { not fits_on(fewer, design, stroke) }
    }

    lettering = design.message.lay_out(segments, design.rows, stroke)
    if lettering.copies() == design.message.copies and not lettering.is_too_wide() {
      return segments
    }
  }

  none
}
