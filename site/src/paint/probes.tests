// What the tests that read the canvas share.
import math { tau }
import test_tabs { BrowserTab, TestColor, css, wait }
import ../rules/card { Card, Fountain }
import ../rules/drawing { Drawing, Ink, Stroke }
import ../rules/gesture { Gesture }
import ../rules/launch { show_of }
import ../rules/shapes { through }
import ../rules/space { Spot, nearest_spot, point }
import ../rules/throw { Throw }

// The card's canvas in a tab, and its size in pixels.
pub data Canvas { tab: BrowserTab, width: Int, height: Int }

pub fn canvas_in(tab: BrowserTab) -> Canvas {
  wait(100ms)
  box = tab.bounding_box(css("canvas"))
  Canvas { tab, width: box.width.to_int_clamped(), height: box.height.to_int_clamped() }
}

pub fn Canvas.go_to(self, frame: Int) {
  @tab.type("Frame", "{frame}")
  wait(100ms)
}

pub fn Canvas.step(self) {
  @tab.click("Next frame")
  wait(100ms)
}

pub fn Canvas.pixel(self, x: Int, y: Int) -> TestColor {
  @tab.color_at(css("canvas"), middle_of(x), middle_of(y))
}

// A pixel's corner can be rounded to the pixel before. But `color_at` refuses (0.5, 0.5), which it
// takes for fractions of the canvas.
fn middle_of(pixel: Int) -> F64 {
  if pixel == 0 { 0.0 } else { F64(pixel) + 0.5 }
}

// A spot that's off the card is read at the nearest edge.
pub fn Canvas.color(self, at: Spot) -> TestColor {
  @pixel(at.x.clamp(0, 4799) * @width / 4800, at.y.clamp(0, 2999) * @height / 3000)
}

pub fn ring_round(center: Spot, radius: Int, count: Size) -> List<Spot> {
  List.filled_by(count, i => {
    angle = tau * F64(i) / F64(count)
    nearest_spot(center.to_point() + point(angle.cos(), angle.sin()) * F64(radius))
  })
}

// It fills the whole of a copy's reach, however it's turned.
pub fn disc(ink: Ink) -> Drawing {
  [Stroke { ink, nib: :shape, outline: ring_round(Spot { x: 500, y: 500 }, 500, 48) }]
}

// Each second, a green disc rises straight up from the middle of the card, by 60 in each frame.
pub fn rising_discs() -> Card {
  rise: Gesture = List.filled_by(26, beat => Spot { x: 2400, y: 2400 - 120 * beat })
  discs = Fountain {
    name: "Discs",
    drawing: disc(:green),
    throws: [Throw(rise)],
    motion: :float,
    rate: 1,
    reach: 200,
    speed: 100,
    variety: 0,
  }

  Card { seconds: 2, crowd_line: through([(2400, 2400), (2401, 2400)]), fountains: [discs] }
}

// A filled square that swoops from the left, down to (2400, 2700), and up to the right.
pub fn swooper(ink: Ink) -> Fountain {
  outline = through([(0, 0), (1000, 0), (1000, 1000), (0, 1000)])
  swoop: Gesture =
    List.filled_by(121, beat => Spot { x: 40 * beat, y: 2700 - 1700 * (beat - 60).abs() / 60 })
  Fountain {
    name: "Swooper",
    drawing: [Stroke { ink, nib: :shape, outline }],
    throws: [Throw(swoop)],
    motion: :fly,
    rate: 1,
    reach: 150,
    speed: 100,
    variety: 0,
    launch: :near_throws,
    distance: 0,
  }
}

pub const foot_of_swoop = Spot { x: 2400, y: 2700 }

// A frame in which the card's first flight is at the foot of its swoop.
pub fn lowest_frame(card: Card) -> Int {
  flight = copy show_of(card).flights[0]
  (flight.launch + (flight.track.spots.find(foot_of_swoop) else panic("it doesn't swoop"))) % 300
}

// The y of the middle of the green run, in the colors of a line down the whole card.
pub fn middle_of_green(line: [TestColor]) -> Int {
  first = line.find_where(is_green) else panic("there's no green")
  last = line.find_last_where(is_green) else panic("there's no green")
  (first + last + 1) * 3000 / (2 * line.size)
}

pub fn is_green(color: TestColor) -> Bool { color.g > color.r + 40 }

// How much two pictures differ, in all the channels of all their pixels.
pub fn difference(a: [TestColor], b: [TestColor]) -> Int {
  var total = 0
  for i, color in a { total += gap(color, b[i]) }

  total
}

pub fn gap(a: TestColor, b: TestColor) -> Int {
  (a.r - b.r).abs() + (a.g - b.g).abs() + (a.b - b.b).abs()
}
