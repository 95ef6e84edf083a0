// The boxes that choose the parts to print. The ticks are no part of the design, so they're kept
// here and not in the studio.
import ../rules/parts { Part, Ticks }
import ../studio

pub var ticks = Ticks()

pub view TickBoxes() {
  // No box changes the design, since every edit, Undo and Redo goes through `keep`. Nor is a tick
  // saved, where a reload or another tab would find it.
  claim studio.keep never called
  claim never uses Storage

  <fieldset id="ticks">
    <legend>"Parts to print"</legend>
    for part in Part.all {
      <label>
        <input
          type="checkbox"
          checked={@ticks.has(part)}
          disabled={@ticks.is_only(part)}
          on.change={@ticks.set(part, checked)}
        />
        {part.label}
      </label>
    }
  </fieldset>
}
