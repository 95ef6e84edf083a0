// The controls for the balloon's profile, its panels and its size.
import ../rules/envelope { max_height_cm, min_height_cm }
import ../rules/grid { max_rows, max_segments, min_rows, min_segments }
import ../rules/shape { Knob }
import ../rules/template { edge_length, templates }
import ../studio
import ./controls { Slider }
import ./outline { Outline }

// Fingers can't do much with an edge that has fewer millimeters than this.
const fiddly_edge = 5.0

pub view ShapePanel() {
  <h2>"Profile"</h2>
  <Outline/>
  <div>
    for knob in Knob.all {
      setting = studio.design.shape.setting(knob)
      <Slider
        label={knob.label}
        now={setting}
        min={0}
        max={100}
        reading="{setting}"
        on.slide={studio.adjust(design => design.shape.setting(knob) = value)}
      />
    }
  </div>
  <h2>"Panels and size"</h2>
  <Sizes/>
}

view Sizes() {
  live design = studio.design
  live crown_edge = edge_length(templates(studio.balloon.envelope)[@design.rows - 1].top())

  <div>
    <Slider
      label="Segments"
      now={@design.segments}
      min={min_segments}
      max={max_segments}
      reading="{@design.segments}"
      on.slide={studio.adjust(it => it.segments = value)}
    />
    <Slider
      label="Rows"
      now={@design.rows}
      min={min_rows}
      max={max_rows}
      reading="{@design.rows}"
      on.slide={studio.adjust(it => it.rows = value)}
    />
    <Slider
      label="Model height"
      now={@design.height_cm}
      min={min_height_cm}
      max={max_height_cm}
      reading="{@design.height_cm} cm"
      on.slide={studio.adjust(it => it.height_cm = value)}
    />
  </div>
  if @crown_edge < fiddly_edge {
    <p class="hint">
      "The panels narrow to {@crown_edge.to_fixed(1)} mm at the crown, which is fiddly to glue. "
      "Fewer segments or a taller model would help."
    </p>
  }
}
