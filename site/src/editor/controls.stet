// Fields that change the card as they're used. A whole drag, or a run of typing, is one step for
// Undo.
import ./studio

pub view Slider(
  label: Str,
  amount: Int,
  low: Int,
  high: Int,
  step: Int = 1,
  shown: Str,
  on.slide: Int,
) {
  <label class="slider">
    <span>{label}</span>
    <output aria-hidden="true">{shown}</output>
    <input
      type="range"
      aria-label={label}
      aria-valuetext={shown}
      min={low}
      max={high}
      step={step}
      value={amount}
      on.input={studio.from_field(label, () => on.slide(value))}
      on.change={studio.end_step()}
    />
  </label>
}

pub view TextField(label: Str, text: Str, longest: Int, on.write: Text) {
  <label>
    {label}
    <input
      maxlength={longest}
      autocomplete="off"
      value={text}
      on.input={studio.from_field(label, () => on.write(value))}
      on.blur={studio.end_step()}
    />
  </label>
}
