// Fields that change the card as they're used. A whole drag, a held key or a run of typing is one
// step for Undo.
import ./studio

fn moves_slider(key: Str) -> Bool {
  key.starts_with("Arrow") or key is "PageUp" | "PageDown" | "Home" | "End"
}

pub view Slider(
  label: Str,
  amount: Int,
  low: Int,
  high: Int,
  step: Int = 1,
  shown: Str,
  on.slide: Int,
) {
  // Whether the next move belongs with the last. The browser's change event ends a drag, but it
  // also follows every repeat of a held key.
  var is_same_step = false

  fn hear_key(event: KeyEvent) {
    if moves_slider(event.key) { @is_same_step = event.repeat }
  }

  fn slide(to: Int) {
    if not @is_same_step { studio.end_step() }
    @is_same_step = true
    studio.from_field(label, () => on.slide(to))
  }

  <label class="slider">
    <span>{label}</span>
    <output aria-hidden="true">{shown}</output>
    <input
      type="range"
      aria-label={label}
      aria-valuetext={shown}
      min={low}
      max={high}
      step={step}
      value={amount}
      on.input={slide(value)}
      on.change={@is_same_step = false}
      on.pointerdown={@is_same_step = false}
      on.keydown={hear_key(event)}
      on.keyup={hear_key(event)}
    />
  </label>
}

pub view TextField(label: Str, text: Str, longest: Int, on.write: Text) {
  <label>
    {label}
    <input
      maxlength={longest}
      autocomplete="off"
      value={text}
      on.input={studio.from_field(label, () => on.write(value))}
      on.blur={studio.end_step()}
    />
  </label>
}
