// Plays a card on a canvas, and has the controls that stop it and step through its loop.
import browser
import icons { Icon }
import ./paint/painter { Painter }
import ./rules/card { Card }
import ./rules/show { Show, frames_a_second }

// A hidden tab gets no frames, so a long gap counts as a short one.
const longest_gap = 250.0

// A larger canvas would be slow, and would look no better.
const most_pixels = 2400

pub var is_playing = not Window.matches_media("(prefers-reduced-motion: reduce)")

// This counts on past the end of the loop, and `frame_of` brings it back.
pub var frames_played = 0

var standstills = 0

// A task's listeners are removed, and its `on_exit` is run, as soon as it ends. One that needs them
// to last waits here until it's restarted or its view goes.
fn stay_until_stopped() { await until false }

// It shows nothing. For as long as it's drawn, a playing card stands still, so that painting it
// doesn't keep the page from following a hand.
pub view Standstill() {
  task hold {
    @standstills += 1
    on_exit(() => @standstills -= 1)
    await stay_until_stopped()
  }
}

task play {
  run while @is_playing and @standstills == 0

  var last_time = await Window.next_frame()

  // Starting half a frame ahead keeps a screen's slight jitter from skipping or repeating frames.
  var owed = 0.5
  loop {
    now = await Window.next_frame()
    owed += (now - last_time).clamp(0.0, longest_gap) * F64(frames_a_second) / 1000.0
    last_time = now
    @frames_played += owed.floor().to_int_clamped()
    owed -= owed.floor()
  }
}

pub fn start() { @is_playing = true }

fn toggle() { @is_playing = not @is_playing }

fn stop_at(frame: Int) {
  @is_playing = false
  @frames_played = frame
}

fn frame_of(show: Show) -> Int { @frames_played.floor_mod(show.length) }

// `show` is the card's own.
pub view Screen(card: Card, show: Frozen<Show>) {
  var pen: CanvasRenderingContext2D? = none
  var painter: Painter? = none
  var pixels = 0

  fn attach(canvas: HTMLCanvasElement) {
    @pen = canvas.get_context("2d")
    ResizeObserver(_ => {
      @pixels =
        (F64(canvas.client_width) * window.device_pixel_ratio).to_int_clamped(16, most_pixels)
    }).observe(canvas)
  }

  // Makes a new painter, and has it paint at once, since a paused card has no next frame.
  task prepare {
    restart on card, @pixels

    if @pixels == 0 { return }
    screen = @pen?.canvas else return
    fresh = Painter(card, show, @pixels)

    // When the browser's graphics restart, any of these may be taken away and given back blank.
    for canvas in fresh.canvases() + [screen] { canvas.on_contextrestored(_ => prepare.restart()) }

    @painter = fresh
    paint.restart()
    await stay_until_stopped()
  }

  task paint {
    restart on @frames_played

    if @pen is some(pen) and @painter is some(painter) { painter.paint(pen, frame_of(show)) }
  }

  <canvas
    class="screen"
    role="img"
    aria-label={description(card)}
    on.mount={attach(element)}
  ></canvas>
}

fn description(card: Card) -> Text {
  things = card.fountains.map(fountain => fountain.title()).join(", ")
  "An animated card with {things}. {card.greeting} {card.message}".trim()
}

pub view PlayButton() {
  <button
    class="icon ghost"
    aria-label={if @is_playing { "Pause" } else { "Play" }}
    on.click={toggle()}
  >
    <Icon name={if @is_playing { icons.pause } else { icons.play }}/>
  </button>
}

pub view Transport(show: Frozen<Show>) {
  live frame = frame_of(show)

  <div class="transport">
    <PlayButton/>
    <button class="icon ghost" aria-label="Previous frame" on.click={stop_at(@frame - 1)}>
      <Icon name={icons.step_back}/>
    </button>
    <button class="icon ghost" aria-label="Next frame" on.click={stop_at(@frame + 1)}>
      <Icon name={icons.step_forward}/>
    </button>
    <input
      type="range"
      aria-label="Frame"
      min="0"
      max={show.length - 1}
      value={@frame}
      on.input={stop_at(value)}
    />
    <span class="frame-number">"Frame {@frame + 1} of {show.length}"</span>
    <span class="in-flight">"{show.frame(@frame).size} in flight"</span>
  </div>
}
