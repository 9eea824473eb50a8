// Lists the chosen fountain's throws, by stream.
import icons { Icon }
import ../rules/arrange { fewest_tenths, most_tenths }
import ../rules/naming { name_of }
import ../rules/sight
import ../rules/throw { Throw }
import ./controls { Slider }
import ./guides { stream_color }
import ./studio

pub view ThrowList() {
  <section aria-label="Throws" tabindex="-1">
    <header><h2>"Throws"</h2><p>"Each copy blends the nearest in its stream"</p></header>
    if studio.streams.is_empty() {
      <p class="muted">"None yet. Drag on the card to add one."</p>
    }
    <ul class="streams">
      for number, stream in studio.streams key number {
        <li style.--stream={stream_color(number)}>
          <span class="course">{name_of(stream, studio.paths)}</span>
          <div class="members">
            for member in stream.members {
              throw = studio.fountain.throws.get(member) else continue
              <ThrowButtons throw={throw} index={member}/>
            }
          </div>
        </li>
      }
    </ul>
    if studio.selection is some(index) and studio.fountain.throws.get(index) is some(throw) {
      <Edits throw={throw} index={index}/>
    }
  </section>
}

view Edits(throw: Throw, index: Int) {
  live tenths = (throw.seconds() * 10.0).round().to_int_clamped()

  <div class="edits" role="group" aria-label="Selected throw {index + 1}">
    // A flick may be briefer than Time can set. It starts below the range, so 0.4 is a step away.
    <Slider
      label="Time"
      amount={@tenths}
      low={min(@tenths, fewest_tenths)}
      high={most_tenths}
      shown={time_of(throw)}
      on.slide={studio.retime_selected(max(value, fewest_tenths))}
    />
    <button class="small" on.click={studio.mirror_selected()}>
      <Icon name={icons.flip_vertical_2}/>
      "Add its mirror"
    </button>
  </div>
}

view ThrowButtons(throw: Throw, index: Int) {
  live is_hidden = sight.is_hidden(throw.path, studio.cover)
  live mark = if @is_hidden { ", hidden" } else { "" }

  // Not every browser focuses a button that's pressed, and a slider would keep the arrow keys.
  fn select() {
    studio.select_throw(index)
    Window.focus("throw-{index}")
  }

  <span class="throw">
    <button
      id="throw-{index}"
      class="plain pick"
      aria-label="Throw {index + 1}, {time_of(throw)}{@mark}"
      aria-pressed={studio.selection == index}
      on.click={select()}
      // A move may take the throw to another stream's box, and the focus goes with it.
      on.keydown={if event.key.starts_with("Arrow") { Window.focus("throw-{index}") }}
    >
      <b>"{index + 1}"</b>
      " {time_of(throw)}"
      if @is_hidden { <span class="warning">" hidden"</span> }
    </button>
    <button
      class="plain remove"
      aria-label="Remove throw {index + 1}{@mark}"
      data-tip="Remove this throw"
      on.click={studio.remove_throw(index)}
    >
      <Icon name={icons.x}/>
    </button>
  </span>
}

fn time_of(throw: Throw) -> Text { "{throw.seconds().to_fixed(1)} s" }
