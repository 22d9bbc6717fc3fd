// A slider for a length, which reads in both centimeters and inches.
import ./lengths { centimeters, inches }

pub view LengthSlider(
  label: Str,
  millimeters: Int,
  low: Int,
  high: Int,
  on.slide: Int,
  hint: Str = "",
  name: Str? = none,
) {
  <label class="slider">
    <span class="line">
      <b>{label}</b>
      <span class="reading">"{centimeters(millimeters)} " <i>{inches(millimeters)}</i></span>
    </span>
    <input
      type="range"
      aria-label={name else label}
      aria-valuetext={centimeters(millimeters)}
      min={low}
      max={high}
      step="5"
      value={millimeters}
      on.input={on.slide(value)}
    />
    if not hint.is_empty() { <small>{hint}</small> }
  </label>
}
