// The settings of the whole card: its words, its sky and the length of its loop.
import ../paint/skies { colors_of }
import ../rules/card { Sky, Words, longest_words }
import ./controls { Slider, TextField }
import ./studio

pub view Dressing() {
  live card = studio.card

  <div class="dressing">
    <TextField
      label="Greeting"
      text={@card.greeting}
      longest={longest_words}
      on.write={if Words.of(value) is some(words) { studio.change(it => it.greeting = words) }}
    />
    <TextField
      label="Message"
      text={@card.message}
      longest={longest_words}
      on.write={if Words.of(value) is some(words) { studio.change(it => it.message = words) }}
    />
    <div class="skies" role="group" aria-label="Sky">
      <span>"Sky"</span>
      for sky in Sky.all {
        <button
          class="plain swatch sky-{sky.name}"
          aria-label={colors_of(sky).label}
          data-tip={colors_of(sky).label}
          aria-pressed={@card.sky == sky}
          on.click={studio.change(it => it.sky = sky)}
        ></button>
      }
    </div>
    <Slider
      label="Loop"
      amount={@card.seconds}
      low={2}
      high={8}
      shown="{@card.seconds} s"
      on.slide={studio.change(it => it.seconds = value)}
    />
  </div>
}
