// A labeled slider, with its number beside it.
pub view Slider(
  label: Str,
  amount: Int,
  low: Int = 0,
  high: Int = 100,
  unit: Str = "",
  on.slide: Int,
) {
  <label class="slider">
    <span>{label}</span>
    <input
      type="range"
      aria-label={label}
      min={low}
      max={high}
      value={amount}
      on.input={on.slide(value)}
    />
    <span class="reading" aria-hidden="true">"{amount}{unit}"</span>
  </label>
}
