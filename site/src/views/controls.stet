// Controls that several panels use.
import widgets/menus
import ../rules/tissue { Tissue }

// `reading` is the value as a person should see it.
pub view Slider(label: Str, now: Int, min: Int, max: Int, reading: Str, on.slide: Int) {
  <label class="setting">
    <span>{label}</span>
    <input
      type="range"
      aria-label={label}
      aria-valuetext={reading}
      min={min}
      max={max}
      value={now}
      on.input={on.slide(value)}
    />
    <span class="reading">{reading}</span>
  </label>
}

pub view Switch(label: Str, is_on: Bool, on.switch: Bool) {
  <label>
    <input type="checkbox" role="switch" checked={is_on} on.change={on.switch(checked)}/>
    {label}
  </label>
}

pub view Swatch(tissue: Tissue) {
  <span class="swatch" style.background-color={tissue.hex}></span>
}

// A swatch that opens the box of tissues. `children` go beneath them.
pub view TissuePicker(name: Str, chosen: Tissue, on.pick: Tissue, children: view() = view() {}) {
  <menus.Popover class="plain tissue-button" aria-label="{name}: {chosen.label}" popup_label={name}>
    view label() { <Swatch tissue={chosen}/> }
    <div class="tissue-box">
      for tissue in Tissue.all {
        <button
          class="plain"
          aria-pressed={tissue == chosen}
          on.click={
            on.pick(tissue)
            menus.close_popover()
          }
        >
          <Swatch tissue={tissue}/>
          {tissue.label}
        </button>
      }
    </div>
    children()
  </menus.Popover>
}

// The reading for a count that may have snapped to another.
pub fn snap_reading(wanted: Int, snapped: Int) -> Text {
  if snapped == wanted { "{wanted}" } else { "{wanted} → {snapped}" }
}
