// Fields that change the card as they're used. They report that use to `steps`, for Undo.
import ./steps { Control }

fn moves_slider(key: Str) -> Bool {
  key.starts_with("Arrow") or key is "PageUp" | "PageDown" | "Home" | "End"
}

pub view Slider(
  label: Str,
  amount: Int,
  low: Int,
  high: Int,
  step: Int = 1,
  shown: Str,
  on.slide: Int,
) {
  live control = Control.slider(label)

  fn press_key(event: KeyEvent) {
    if not moves_slider(event.key) { return }
    steps.hear(if event.repeat { :repeated(@control) } else { :pressed(@control) })
  }

  <label class="slider">
    <span>{label}</span>
    <output aria-hidden="true">{shown}</output>
    <input
      type="range"
      aria-label={label}
      aria-valuetext={shown}
      min={low}
      max={high}
      step={step}
      value={amount}
      on.input={steps.use(@control, () => on.slide(value))}
      on.pointerdown={steps.hear(:pressed(@control))}
      on.change={steps.hear(:let_go(@control))}
      on.keydown={press_key(event)}
      on.keyup={if moves_slider(event.key) { steps.hear(:let_go(@control)) }}
    />
  </label>
}

pub view TextField(label: Str, text: Str, longest: Int, on.write: Text) {
  <label>
    {label}
    <input
      maxlength={longest}
      autocomplete="off"
      value={text}
      on.input={steps.use(:field(label), () => on.write(value))}
      on.blur={steps.hear(:turned_away)}
    />
  </label>
}
