// The two small pads, on which a fountain's thing and its flutter are drawn.
import widgets/toasts
import ../player
import ../rules/card { Scribble }
import ../rules/drawing { Ink, Nib, Stroke, most_strokes, outline_of, pad_size }
import ../rules/flutter { lap_of }
import ../rules/gesture { Sample, record, seconds_of }
import ../rules/space { path_through }
import ./picture { Mark }
import ./studio
import ./surface { Surface }

const shortest_scribble = 80.0

var ink = Ink.black
var nib = Nib.shape

fn add_stroke(samples: [Sample]) {
  if studio.fountain.drawing.size == most_strokes {
    return toasts.show("A drawing has room for {most_strokes} strokes.")
  }

  outline = outline_of(samples.map(sample => sample.at)) else panic("a drag stays on the pad")
  stroke = Stroke { ink: @ink, nib: @nib, outline }
  studio.change_fountain(it => it.drawing.push(stroke))
}

pub view DrawingPad() {
  live drawing = studio.fountain.drawing

  <section class="with-pad" aria-label="Drawing">
    <Surface
      class="pad"
      aria-label="Drawing pad"
      width={pad_size}
      height={pad_size}
      on.finish={add_stroke(value)}
    >
      view trail(spots) {
        if outline_of(spots.map(spot => spot.to_point())) is some(outline) {
          <Mark stroke={Stroke { ink: @ink, nib: @nib, outline }}/>
        }
      }
      if @drawing.is_empty() { <text x="500" y="520">"Draw one thing here"</text> }
      for i, stroke in @drawing key i { <Mark stroke={stroke}/> }
    </Surface>
    <div class="beside-pad">
      <h2>"Drawing"</h2>
      <div class="segmented" role="group" aria-label="Nib">
        for choice in Nib.all {
          <button aria-pressed={@nib == choice} on.click={@nib = choice}>{choice.label}</button>
        }
      </div>
      <div class="inks" role="group" aria-label="Ink">
        for choice in Ink.all {
          <button
            class="plain swatch ink-{choice.name}"
            style.background-color={choice.color}
            aria-label={choice.label}
            data-tip={if choice == :mixed { "A different color for each copy" }}
            aria-pressed={@ink == choice}
            on.click={@ink = choice}
          ></button>
        }
      </div>
      <button
        class="small"
        disabled={@drawing.is_empty()}
        on.click={studio.change_fountain(it => it.drawing.clear())}
      >
        "Clear drawing"
      </button>
    </div>
  </section>
}

fn set_flutter(samples: [Sample]) {
  gesture =
    record(samples, shortest_scribble) else return toasts.show("For a flutter, hold and wiggle.")
  scribble: Scribble = gesture
  studio.change_fountain(it => it.flutter = scribble)
}

pub view FlutterPad() {
  live flutter = studio.fountain.flutter
  live when = if studio.fountain.motion.falls() { "on its way down" } else { "as it goes" }

  <section class="with-pad" aria-label="Flutter">
    <Surface
      class="pad flutter"
      aria-label="Flutter pad"
      width={pad_size}
      height={pad_size}
      on.finish={set_flutter(value)}
    >
      view trail(spots) { <path class="scribble" d={path_through(spots)}/> }
      if @flutter is some(scribble) {
        <Rehearsal scribble={scribble}/>
      } else {
        <text x="500" y="545">"Scribble here"</text>
      }
    </Surface>
    <div class="beside-pad">
      <h2>"Flutter"</h2>
      <p class="muted">
        if @flutter is some(scribble) {
          "Every copy repeats this {seconds_of(scribble).to_fixed(1)} s scribble {@when}."
        } else {
          "Scribble a wiggle, and every copy will do it {@when}."
        }
      </p>
      <button
        class="small"
        disabled={@flutter is none}
        on.click={studio.change_fountain(it => it.flutter = none)}
      >
        "Clear flutter"
      </button>
    </div>
  </section>
}

// A dot runs round the scribble, to show its timing as well as its shape.
view Rehearsal(scribble: Scribble) {
  live lap = lap_of(scribble)
  live at = @lap[player.frames_played.floor_mod(@lap.size)]

  <g class="rehearsal">
    <path class="scribble" d={path_through(scribble)}/>
    <circle cx={@at.x} cy={@at.y} r="52"/>
  </g>
}
