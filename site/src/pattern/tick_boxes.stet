// The boxes that choose the parts to print. The ticks are no part of the design, so they're kept
// here and not in the studio.
import ../rules/parts { Part, Ticks }
import ../studio

pub var ticks = Ticks()

pub view TickBoxes() {
  claim studio.keep never called
  claim never uses Storage

  <fieldset id="ticks">
    <legend>"Parts to print"</legend>
    for part in Part.all {
      <label>
        <input
          type="checkbox"
          checked={@ticks.has(part)}
          disabled={@ticks.is_only(part)}
          on.change={@ticks.set(part, checked)}
        />
        {part.label}
      </label>
    }
  </fieldset>
}
