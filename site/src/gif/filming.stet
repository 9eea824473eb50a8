// Films one loop of a card as a GIF.
import browser
import ../paint/painter { Painter, spare_canvas }
import ../rules/card { Card }
import ../rules/show { Show, frames_a_second }
import ./gif { Gif }
import ./palette { Palette }

const gif_width = 720

// A GIF can't go as fast as the card, so it has every second frame. That divides any loop exactly.
const frame_step = 2

// `report` hears the percentage that's done. The page stays usable meanwhile.
pub fn film(card: Card, show: Frozen<Show>, report: fn(Int)) -> List<u8> {
  loop {
    if await try_filming(card, show, report) is some(bytes) { return bytes }
  }
}

// Returns none if the browser's graphics restart, which wipes every canvas.
fn try_filming(card: Card, show: Frozen<Show>, report: fn(Int)) -> List<u8>? {
  painter = Painter(card, show, gif_width)
  pen = spare_canvas(painter.width, painter.height)
  var samples = List<u8>()
  for third in 0..3 {
    samples.extend(snapshot(painter, pen, show.length * third / 3))
  }

  // Those three frames may all have missed a thing, or one of its colors.
  painter.paint_specimens(pen)
  samples.extend(pixels_of(pen))

  var gif = Gif(u16(painter.width), u16(painter.height), Palette(samples))
  for frame in 0..show.length by frame_step {
    report(100 * frame / show.length)
    await give_way()
    picture = snapshot(painter, pen, frame)
    if has_no_sky(picture) { return none }
    gif.add_frame(picture, u16(hundredths(frame + frame_step) - hundredths(frame)))
  }

  gif.finish()
}

// Lets the browser draw and take input. A hidden tab's timers are held back, even one that's
// already been set, but a message isn't.
fn give_way() {
  if Window.is_visible() {
    return await race(() => await sleep(1ms), () => await Window.wait_for(["visibilitychange"]))
  }

  channel = MessageChannel()
  channel.port1.start()
  channel.port2.post_message(none)
  _ = await channel.port1.next_message()
  channel.port1.close()
}

// A GIF's delays are whole hundredths of a second. Rounding each frame's time, and not its delay,
// keeps the loop its true length.
fn hundredths(frame: Int) -> Int { frame * 100 / frames_a_second }

fn snapshot(painter: Painter, pen: CanvasRenderingContext2D, frame: Int) -> List<u8> {
  pen.clear_rect(0, 0, painter.width, painter.height)
  painter.paint(pen, frame)
  pixels_of(pen)
}

// A canvas that's been wiped doesn't always say so, but it leaves clear pixels where the sky was.
fn has_no_sky(picture: [u8]) -> Bool {
  for alpha in 3..picture.size by 4 {
    if picture[alpha] == 0 { return true }
  }

  false
}

fn pixels_of(pen: CanvasRenderingContext2D) -> List<u8> {
  pen.get_image_data(0, 0, pen.canvas.width, pen.canvas.height).data.list()
}
