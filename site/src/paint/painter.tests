// These read the canvas's own pixels, to check that it shows what the rules have planned.
import test_tabs { TestColor, css, wait }
import ../helpers { open_card }
import ../rules/drawing { Drawing }
import ../rules/gesture { Gesture }
import ../rules/launch { show_of }
import ../rules/shapes { level, through }
import ../rules/space { Spot }
import ../rules/throw { Throw }
import ./probes { Canvas, canvas_in }

with test_tabs

const green = TestColor { r: 0x30, g: 0xa4, b: 0x6c, a: 255 }

// A green square is tossed 1500 high each second, and is above the crowd for two seconds.
fn squares() -> Card {
  outline = through([(0, 0), (400, 0), (400, 400), (0, 400)])
  drawing: Drawing = [Stroke { ink: :green, nib: :shape, outline }]
  toss: Gesture = List.filled_by(61, i => Spot { x: 2000, y: 2400 - 6000 * i * (60 - i) / 3600 })
  Card {
    seconds: 2,
    crowd_line: level(2400),
    fountains: [
      Fountain {
        name: "Squares",
        drawing,
        throws: [Throw(toss)],
        rate: 1,
        reach: 200,
        speed: 100,
        variety: 0,
      },
    ],
  }
}

test "a copy is painted where its track says, and no larger than its reach" {
  canvas = canvas_in(open_card(squares()))
  show = show_of(squares())
  flight = show.flights[0]
  apex = flight.track.spots[flight.look.apex]
  expect apex.y == 900
  canvas.go_to((flight.launch + flight.look.apex) % 120)

  // The square is upright there, and its corners are 200 from its center.
  for (x, y) in [(0, 0), (-120, -120), (120, 120)] {
    expect canvas.color(Spot { x: apex.x + x, y: 900 + y }) == green
  }

  for (x, y) in [(-155, 0), (155, 0), (0, -155), (0, 155)] {
    expect canvas.color(Spot { x: apex.x + x, y: 900 + y }) != green
  }
}

test "the count is of the copies in flight, including the last loop's" {
  canvas = canvas_in(open_card(squares()))

  // They're launched at frames 37 and 97, and each takes 121 frames in the air, with five more at
  // each end to sink its reach into the crowd.
  expect show_of(squares()).flights.map(flight => (flight.launch, flight.track.spots.size))
    == [(37, 131), (97, 131)]
  for (frame, count) in [(36, 2), (37, 3), (47, 3), (48, 2), (119, 2), (0, 2)] {
    canvas.go_to(frame)
    expect canvas.tab.texts(css(".in-flight")) == ["{count} in flight"]
  }
}

// The colors along a line through the sky, and one through the crowd's waving arms.
fn Canvas.cross_section(self) -> List<TestColor> {
  List.filled_by(80, i => @color(Spot {
    x: 60 + i / 2 * 120,
    y: if i % 2 == 0 { 1200 } else { 2300 },
  }))
}

test "the frame after the last is painted just as the first was" {
  canvas = canvas_in(open_card())
  first = canvas.cross_section()
  canvas.go_to(299)
  expect canvas.cross_section() != first
  canvas.step()
  expect canvas.cross_section() == first
}

test "the crowd's cheer repeats each second, so it fits a loop of any length" {
  canvas = canvas_in(open_card(Card { ..squares(), fountains: [Fountain { name: "Nothing" }] }))
  first = canvas.cross_section()
  canvas.go_to(30)
  expect canvas.cross_section() != first
  canvas.go_to(60)
  expect canvas.cross_section() == first
}

fn hex(color: TestColor) -> Text { "#{color.r.hex(2)}{color.g.hex(2)}{color.b.hex(2)}" }

test "each copy in mixed ink has its own color, and is turned as its pose says" {
  var card = squares()
  card.fountains[0].drawing[0].ink = :mixed
  canvas = canvas_in(open_card(card))
  flights = copy show_of(card).flights
  expect flights[0].look.tint != flights[1].look.tint
  for flight in flights {
    // When a square is turned by an eighth, a corner reaches where its side didn't.
    ages = List.filled_by(flight.look.apex - 25, i => i + 25)
    age = ages.max_by(it => (2.0 * pose_at(flight.look, flight.track.spots, it).angle).sin().abs())
      else panic("it has no rise")
    at = flight.track.spots[age]
    canvas.go_to((flight.launch + age) % 120)
    expect hex(canvas.color(Spot { x: at.x + 165, y: at.y })) == party_colors[flight.look.tint]
  }
}

test "a change is painted even while the card is paused" {
  canvas = canvas_in(open_card(squares()))
  expect canvas.color(Spot { x: 100, y: 0 }).b < 0xb0
  canvas.tab.click("Noon")
  wait(100ms)
  expect canvas.color(Spot { x: 100, y: 0 }).b > 0xd0
}
