// The controls for one color rule.
import icons { Icon }
import widgets/menus
import widgets/range_slider { Range }
import ../rules/design { Design }
import ../rules/flaw { Flaw }
import ../rules/grid { row_letter }
import ../rules/layer { Cloth, Layer, max_gap, max_lean, max_thickness, max_tissues }
import ../rules/level { Span, row_at }
import ../rules/repeat
import ../rules/tissue { Tissue }
import ../studio
import ./controls { Slider, Switch, TissuePicker }

fn adjust(id: u8, change: fn(edit Layer)) {
  studio.adjust(design => design.change_layer(id, change))
}

fn revise(id: u8, change: fn(edit Layer)) {
  studio.revise(design => design.change_layer(id, change))
}

fn warnings(layer: Layer, design: Design, cloth: Cloth) -> List<Text> {
  Flaw.all.filter(flaw => flaw.is_in(layer, cloth)).map(flaw => {
    remedies = flaw.remedies(layer, design, cloth).map(remedy => "{remedy.label}")
    advice = if remedies.is_empty() { "" } else { " Try {listed(remedies, "or")}." }
    "{describe(flaw, layer, cloth)}{advice}"
  })
}

fn describe(flaw: Flaw, layer: Layer, cloth: Cloth) -> Text {
  match flaw {
    :unseen => "Its repeats can't be seen. Each of its rows is one color all the way round."
    :backward => {
      streaks = grid.streaks(layer.backward_rows(cloth).map(row => Int(row)))
      rows = listed(streaks.map(((low, high)) => "{row_letter(low)} to {row_letter(high)}"), "and")
      "It won't seem to wind the chosen way on rows {rows}. It takes steps of more than half a repeat there."
    }
    :crowded => {
      "This leaves no room for {layer.crowded_out(cloth).map(tissue => tissue.label).join(" or ")}."
    }
  }
}

// As in "A, B and C".
fn listed(items: [Text], conjunction: Str) -> Text {
  last = items.size - 1
  if last == 0 { items[0] } else { "{items[..last].join(", ")} {conjunction} {items[last]}" }
}

pub view LayerEditor(layer: Layer) {
  <h2>{layer.motif.label}</h2>
  <Tissues layer={layer}/>
  <div>
    if layer.motif.has_repeats { <Repeats layer={layer}/> }
    <Slider
      label="Thickness"
      now={layer.thickness}
      min={1}
      max={max_thickness}
      reading="{layer.thickness}"
      on.slide={adjust(layer.id, it => it.thickness = value)}
    />
    if layer.motif.has_gap {
      <Slider
        label="Gap"
        now={layer.gap}
        min={0}
        max={max_gap}
        reading="{layer.gap}"
        on.slide={adjust(layer.id, it => it.gap = value)}
      />
    }
    if layer.motif.has_lean {
      <Slider
        label="Lean"
        now={layer.lean}
        min={1}
        max={max_lean}
        reading="{layer.lean}"
        on.slide={adjust(layer.id, it => it.lean = value)}
      />
    }
    <Rows layer={layer}/>
  </div>
  if layer.motif == :spiral {
    <Switch
      label="Wind the other way"
      is_on={layer.is_flipped}
      on.switch={revise(layer.id, it => it.is_flipped = value)}
    />
  }
  for i, warning in warnings(layer, studio.design, studio.balloon.cloth) key i {
    <p class="alert warning">{warning}</p>
  }
}

view Tissues(layer: Layer) {
  fn add_tissue() {
    unused = Tissue.all.first_where(tissue => not layer.tissues.has(tissue)) else return
    revise(layer.id, it => it.tissues.push(unused))
  }

  fn remove_tissue(at: Size) {
    revise(layer.id, it => _ = it.tissues.remove(at))
    menus.close_popover()
  }

  <div class="setting">
    <span>"Tissues"</span>
    <div class="row">
      for i, tissue in layer.tissues key i {
        <TissuePicker
          name="Tissue {i + 1}"
          chosen={tissue}
          on.pick={revise(layer.id, it => it.tissues[i] = value)}
        >
          if layer.tissues.size > 1 {
            <button class="small" on.click={remove_tissue(i)}>"Remove this tissue"</button>
          }
        </TissuePicker>
      }
      if layer.tissues.size < max_tissues {
        <button
          class="ghost icon small"
          aria-label="Add a tissue"
          data-tip="Add a tissue"
          on.click={add_tissue()}
        >
          <Icon name={icons.plus}/>
        </button>
      }
    </div>
  </div>
}

view Repeats(layer: Layer) {
  live segments = studio.design.segments
  live snapped = repeat.snap(layer.repeats, @segments)
  live fit = "{@snapped.with_noun("repeat", "repeats")} of {repeat.period(layer.repeats, @segments).with_noun("segment", "segments")}"

  <Slider
    label="Repeats"
    now={layer.repeats}
    min={1}
    max={repeat.most_wanted}
    reading={controls.snap_reading(layer.repeats, @snapped)}
    on.slide={adjust(layer.id, it => it.repeats = value)}
  />
  <p class="hint" id="snap">
    if @snapped == layer.repeats {
      "That makes {@fit}."
    } else {
      "{layer.repeats} doesn't divide {@segments}, so it's {@fit}."
    }
  </p>
}

fn rows_of(span: Span) -> Range {
  Range { low: row_at(span.low, studio.design.rows), high: row_at(span.high, studio.design.rows) }
}

view Rows(layer: Layer) {
  live covered = rows_of(layer.span)

  // The slider has to have a var of its own to edit.
  var thumbs = rows_of(layer.span)

  task follow_design {
    restart on @covered

    @thumbs = @covered
  }

  <div class="setting">
    <span>"Rows"</span>
    <range_slider.Slider
      aria-label="Rows covered"
      low_label="Lowest row"
      high_label="Highest row"
      max={studio.design.rows - 1}
      value={edit @thumbs}
      on.input={adjust(
        layer.id,
        it => it.span = Span.of_rows(@thumbs.low, @thumbs.high, studio.design.rows),
      )}
    />
    <span class="reading" id="rows-covered">
      "{row_letter(@covered.low)} to {row_letter(@covered.high)}"
    </span>
  </div>
}
