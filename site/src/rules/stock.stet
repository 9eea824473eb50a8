// Ready-made things to throw, and the card that the page opens with.
import math { pi, tau }
import ./card { Card, CrowdLine, Fountain }
import ./crowd { Crowd }
import ./drawing { Drawing, Ink, Nib, Stroke }
import ./gesture { Gesture }
import ./space { Point, Spot, card_width, nearest_spot, point }
import ./throw { Throw }

pub table Stock | label: Str {
  caps          | "Caps"
  confetti      | "Confetti"
  birds         | "Birds"
  balloons      | "Balloons"
  stars         | "Stars"
}

pub fn sample_card() -> Card {
  crowd_line: CrowdLine = curve(
    25,
    t => point(F64(card_width) * t, 2500.0 - 130.0 * (pi * t).sin() + 40.0 * (2.0 * tau * t).cos()),
  )
  crowd = Crowd.along(crowd_line)
  Card {
    greeting: "Congratulations!",
    message: "Hats off to the class of 2027",
    crowd_line,
    fountains: [Stock.caps.fountain(crowd), Stock.confetti.fountain(crowd)],
  }
}

pub fn blank_card() -> Card { Card { fountains: [Fountain { name: "Caps" }] } }

// Throws from the crowd are made to start on this one.
pub fn Stock.fountain(self, crowd: Crowd) -> Fountain {
  plain = Fountain { name: @label, drawing: @drawing() }
  match self {
    :caps => Fountain {
      ..plain,
      throws: [
        toss(crowd, 450, 1150, 1250, 54),
        toss(crowd, 1900, 1300, 1650, 72),
        toss(crowd, 4400, -950, 1400, 60),
      ],
      flutter: figure_of_eight(42),
    }
    :confetti => Fountain {
      ..plain,
      throws: [
        glide(point(1200.0, 0.0), point(1500.0, 2300.0), 150),
        glide(point(3600.0, 0.0), point(3500.0, 2300.0), 120),
      ],
      flutter: ring(36, 170.0, 70.0),
      motion: :twirl,
      rate: 14,
      reach: 36,
      variety: 80,
    }
    :birds => Fountain {
      ..plain,
      throws: [
        glide(point(0.0, 600.0), point(4800.0, 300.0), 150),
        glide(point(0.0, 1500.0), point(4800.0, 800.0), 170),
      ],
      flutter: ring(45, 10.0, 90.0),
      motion: :fly,
      rate: 1,
      reach: 130,
      variety: 80,
    }
    :balloons => Fountain {
      ..plain,
      throws: [
        glide(on_top(crowd, 1000), point(1400.0, 0.0), 150),
        glide(on_top(crowd, 3600), point(3800.0, 0.0), 120),
      ],
      flutter: ring(75, 150.0, 20.0),
      motion: :float,
      rate: 2,
      reach: 230,
    }
    :stars => Fountain {
      ..plain,
      throws: [toss(crowd, 1500, -700, 1100, 40), toss(crowd, 3300, 700, 1100, 40)],
      flutter: ring(24, 120.0, 120.0),
      rate: 10,
      reach: 70,
      variety: 100,
    }
  }
}

pub fn Stock.drawing(self) -> Drawing {
  match self {
    :caps => [
      stroke(:slate, :shape, [
        (270, 480), (260, 680), (370, 745), (500, 765), (630, 745), (740, 680), (730, 480),
      ]),
      stroke(:black, :shape, [(500, 230), (950, 410), (500, 590), (50, 410)]),
      stroke(:gold, :pen, [(500, 405), (790, 480), (810, 520), (810, 660)]),
      stroke(:gold, :brush, [(810, 680), (810, 770)]),
      stroke(:gold, :brush, [(500, 405)]),
    ]
    :confetti => [stroke(:mixed, :shape, [(170, 330), (870, 290), (830, 670), (130, 710)])]
    :birds => [
      stroke(:white, :shape, [
        (60, 540), (330, 520), (140, 170), (450, 290), (620, 480), (740, 400), (830, 410),
        (870, 470), (760, 590), (560, 690), (330, 650), (110, 700),
      ]),
      stroke(:gold, :shape, [(850, 430), (950, 470), (850, 490)]),
      stroke(:black, :pen, [(790, 455)]),
    ]
    :balloons => [
      Stroke {
        ink: :white,
        nib: :pen,
        outline: curve(12, t => point(500.0 + 30.0 * (tau * t).sin(), 620.0 + 350.0 * t)),
      },
      Stroke {
        ink: :mixed,
        nib: :shape,
        outline: curve(
          28,
          t => point(
            500.0 + (215.0 + 35.0 * (tau * t).cos()) * (tau * t).sin(),
            310.0 - 280.0 * (tau * t).cos(),
          ),
        ),
      },
      stroke(:mixed, :shape, [(500, 580), (535, 635), (465, 635)]),
      stroke(:white, :pen, [(355, 240), (380, 165), (435, 115)]),
    ]
    :stars => [Stroke { ink: :gold, nib: :shape, outline: List.filled_by(10, star_corner) }]
  }
}

fn stroke(ink: Ink, nib: Nib, corners: [(Int, Int)]) -> Stroke {
  Stroke { ink, nib, outline: corners.map(((x, y)) => Spot { x, y }) }
}

fn star_corner(corner: Int) -> Spot {
  (angle, radius) = (tau * F64(corner) / 10.0, if corner % 2 == 0 { 430.0 } else { 190.0 })
  nearest_spot(point(500.0 + radius * angle.sin(), 530.0 - radius * angle.cos()))
}

// Samples a curve as its parameter goes from 0 to 1.
fn curve(steps: Size, at: fn(F64) -> Point) -> List<Spot> {
  List.filled_by(steps + 1, step => nearest_spot(at(F64(step) / F64(steps))))
}

fn on_top(crowd: Crowd, x: Int) -> Point { point(F64(x), F64(crowd.top_at(x))) }

// It rises quickly and comes down slowly, as something light does.
fn toss(crowd: Crowd, x: Int, drift: Int, height: Int, beats: Size) -> Throw {
  (start, end) = (on_top(crowd, x), on_top(crowd, x + drift))
  rise = min(F64(height), min(start.y, end.y))
  Throw(curve(beats, t => {
    progress = t * (1.9 - 1.5 * t + 0.6 * t * t)
    start.mix(end, progress) - point(0.0, 4.0 * rise * progress * (1.0 - progress))
  }))
}

fn glide(from: Point, to: Point, beats: Size) -> Throw {
  sideways = (to - from).perpendicular()
  Throw(curve(beats, t => from.mix(to, t) + sideways * (0.025 * (tau * t).sin())))
}

fn figure_of_eight(beats: Size) -> Gesture {
  curve(beats, t => point(500.0 + 270.0 * (tau * t).sin(), 500.0 + 80.0 * (2.0 * tau * t).sin()))
}

fn ring(beats: Size, width: F64, height: F64) -> Gesture {
  curve(beats, t => point(500.0 + width * (tau * t).cos(), 500.0 + height * (tau * t).sin()))
}
