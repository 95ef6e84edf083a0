// The pattern's instructions, which show the balloon and say how to make it.
import ../rules/cutting { cap_tissue }
import ../rules/grid { row_letter }
import ../rules/stencil { allowance_mm }
import ../rules/tissue { Tissue }
import ../studio
import ../views/portrait { Portrait }
import ./chart { Symbol }

pub view Cover() {
  live design = studio.design
  live envelope = studio.balloon.envelope

  <div class="front">
    <div class.smaller={studio.plan.has_strips()}>
      <Portrait balloon={studio.balloon} pixels={630}/>
    </div>
    <div>
      <p class="maker">"The Balloon Sewing Room"</p>
      <h2>"A tissue balloon to hang from the ceiling"</h2>
      <p id="facts">
        "It has {@design.segments} segments of {@design.rows} rows, which makes "
        "{studio.balloon.panel_count().with_commas()} panels, and one cap. "
        "It's {@design.height_cm} cm tall and {@envelope.width_cm().to_fixed(0)} cm wide."
      </p>
      <h3>"Panels of each tissue"</h3>
      <Key/>
    </div>
  </div>
  <h3>"You'll also need"</h3>
  <p>"Thin card, scissors, a pencil, a glue stick, thread, and thin wire for two hoops."</p>
  <h3>"Making it up"</h3>
  <Steps/>
}

view Key() {
  <ul id="key">
    for tissue in Tissue.all {
      count = studio.balloon.tissues.sum(row => row.count(it => it == tissue))
      if count > 0 {
        <li><Symbol tissue={tissue}/>"{tissue.label} "<b>"{count.with_commas()}"</b></li>
      }
    }
  </ul>
}

view Steps() {
  live envelope = studio.balloon.envelope
  live has_strips = studio.plan.has_strips()
  live noun = if @has_strips { "piece" } else { "panel" }
  live mouth_cm = @envelope.girth(@envelope.mouth().x) / 10.0
  live belly_cm = @envelope.girth(@envelope.radius()) / 10.0

  <ol id="steps">
    <li>
      <b>"Make the templates. "</b>
      "Check the ruler on a template sheet, glue the sheets to card, and cut on the solid lines. All the panels of a row have one shape."
    </li>
    if @has_strips {
      <li>
        <b>"Trace the strips. "</b>
        "Keep the whole segment's template in one piece. For a strip such as B–D, trace its sides and all their notches between the dotted lines “from B” and “to D”, whose arrowheads point into the strip, and rule across at those lines. At the mouth or the crown, trace the template's own end."
      </li>
    }
    <li>
      <b>"Cut the {@noun}s. "</b>
      "Follow the cutting list and the layouts, stacking the tissue to cut several at once. Pencil each {@noun}'s notches, and its row and segment, such as A1, at its top edge."
    </li>
    <li>
      <b>"Join each segment. "</b>
      "Read a column of the assembly chart upward, from row A to row {row_letter(@envelope.rows - 1)}. Overlap the {@noun}s by {2 * allowance_mm} mm, so that one seam line lies on the other, and glue."
      if @has_strips {
        " A strip is joined at its ends, just as a panel is, and has a notch for each row to match in the next step."
      }
    </li>
    <li>
      <b>"Join the segments. "</b>
      "Lay segment 2 face to face on segment 1, match the notches, and glue the {allowance_mm} mm allowance along segment 1's right edge. Fold it back and go on in order. Join {@envelope.segments} to 1, and ease the balloon right side out."
    </li>
    <li>
      <b>"Fit the hoops. "</b>
      "Feed in a wire and close it into a hoop {@belly_cm.to_fixed(1)} cm round, at the widest point. Fold the mouth's allowance over a hoop {@mouth_cm.to_fixed(1)} cm round."
    </li>
    <li>
      <b>"Hang it up. "</b>
      "Knot a thread through the card cap, cover that with {cap_tissue(studio.balloon).label} tissue, and glue it over the crown. This is a decoration, so keep it away from flames and hot bulbs."
    </li>
  </ol>
}
