// Controls that several panels use.

// `reading` is the value as a person should see it.
pub view Slider(label: Str, now: Int, min: Int, max: Int, reading: Str, on.slide: Int) {
  <label class="slider">
    <span>{label}</span>
    <input
      type="range"
      aria-label={label}
      aria-valuetext={reading}
      min={min}
      max={max}
      value={now}
      on.input={on.slide(value)}
    />
    <span class="reading">{reading}</span>
  </label>
}
