// A labeled slider, with its number beside it, or else a `reading` of that.
pub view Slider(
  label: Str,
  amount: Int,
  low: Int = 0,
  high: Int = 100,
  step: Int = 1,
  reading: Str? = none,
  on.slide: Int,
) {
  live shown = reading.map(it => copy it) else "{amount}"

  <label class="slider">
    <span>{label}</span>
    <input
      type="range"
      aria-label={label}
      min={low}
      max={high}
      step={step}
      aria-valuetext={@shown}
      value={amount}
      on.input={on.slide(value)}
    />
    <span class="reading" aria-hidden="true">{@shown}</span>
  </label>
}
