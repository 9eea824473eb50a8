// What the tests that read the canvas share.
import math { tau }
import test_tabs { BrowserTab, TestColor, css, wait }
import ../rules/drawing { Drawing, Ink, Stroke }
import ../rules/space { Spot, nearest_spot, point }

// The card's canvas in a tab, and its size in pixels.
pub data Canvas { tab: BrowserTab, width: Int, height: Int }

pub fn canvas_in(tab: BrowserTab) -> Canvas {
  wait(100ms)
  box = tab.bounding_box(css("canvas"))
  Canvas { tab, width: box.width.to_int_clamped(), height: box.height.to_int_clamped() }
}

pub fn Canvas.go_to(self, frame: Int) {
  @tab.type("Frame", "{frame}")
  wait(100ms)
}

pub fn Canvas.pixel(self, x: Int, y: Int) -> TestColor {
  @tab.color_at(css("canvas"), F64(x), F64(y))
}

// A spot that's off the card is read at the nearest edge.
pub fn Canvas.color(self, at: Spot) -> TestColor {
  @pixel(at.x.clamp(0, 4799) * @width / 4800, at.y.clamp(0, 2999) * @height / 3000)
}

pub fn spots_of(corners: [(Int, Int)]) -> List<Spot> { corners.map(((x, y)) => Spot { x, y }) }

pub fn ring_round(center: Spot, radius: Int, count: Size) -> List<Spot> {
  List.filled_by(count, i => {
    angle = tau * F64(i) / F64(count)
    nearest_spot(center.to_point() + point(angle.cos(), angle.sin()) * F64(radius))
  })
}

// It fills the whole of a copy's reach, however it's turned.
pub fn disc(ink: Ink) -> Drawing {
  [Stroke { ink, nib: :shape, outline: ring_round(Spot { x: 500, y: 500 }, 500, 48) }]
}
