// Painting single panels by hand, over the color rules.
import icons { Icon }
import ../rules/design { Design }
import ../rules/grid { Panel }
import ../rules/tissue { Tissue }
import ../studio
import ./controls { TissuePicker }

pub table Tool | label: Literal   | hint: Str {
  paint        | "Paint panels"   | "Click or drag to paint panels"
  erase        | "Erase painting" | "Click or drag to erase what you've painted"
}

pub var tool: Tool? = none
var tissue = Tissue.lemon

pub fn apply(edit design: Design, panels: [Panel]) {
  chosen = @tool else return
  for panel in panels {
    match chosen {
      :paint => design.patches[panel] = @tissue
      :erase => _ = design.patches.swap_remove(panel)
    }
  }
}

pub view BrushTools(on.pick_up) {
  fn toggle(choice: Tool) {
    @tool = if @tool == choice { none } else { choice }
    if @tool is not none { on.pick_up() }
  }

  if @tool == :paint {
    <TissuePicker name="Brush" chosen={@tissue} on.pick={@tissue = value}/>
  }
  for choice in Tool.all {
    <button
      class="icon"
      aria-label={choice.label}
      data-tip={choice.label}
      aria-pressed={@tool == choice}
      on.click={toggle(choice)}
    >
      <Icon name={if choice == :paint { icons.paintbrush } else { icons.eraser }}/>
    </button>
  }
}

pub view PatchCount() {
  live count = studio.design.patches.count((panel, _) => studio.balloon.has(panel))

  if @count == 0 {
    <p class="hint">
      "Use the brush, in the corner of the picture, to give any panel a color of its own."
    </p>
  } else {
    <div class="row">
      <span id="patches">"{@count.with_noun("panel is", "panels are")} painted by hand."</span>
      <button class="small end" on.click={studio.revise(design => design.clear_painting())}>
        "Clear them"
      </button>
    </div>
  }
}
