// These read the canvas's own pixels, to check that it shows what the rules have planned.
import test_tabs { BrowserTab, TestColor, css, wait }
import ../helpers { open_card }
import ../rules/drawing { Drawing }
import ../rules/gesture { Gesture }
import ../rules/launch { show_of }
import ../rules/shapes { level, through }
import ../rules/space { Spot }
import ../rules/throw { Throw }

with test_tabs

const green = TestColor { r: 0x30, g: 0xa4, b: 0x6c, a: 255 }

// A green square is tossed 1500 high each second, and is above the crowd for two seconds.
fn squares() -> Card {
  outline = through([(0, 0), (400, 0), (400, 400), (0, 400)])
  drawing: Drawing = [Stroke { ink: :green, nib: :shape, outline }]
  toss: Gesture = List.filled_by(61, i => Spot { x: 2000, y: 2400 - 6000 * i * (60 - i) / 3600 })
  Card {
    seconds: 2,
    crowd_line: level(2400),
    fountains: [
      Fountain {
        name: "Squares",
        drawing,
        throws: [Throw(toss)],
        rate: 1,
        reach: 200,
        speed: 100,
        variety: 0,
      },
    ],
  }
}

fn go_to(tab: BrowserTab, frame: Int) {
  tab.type("Frame", "{frame}")
  wait(100ms)
}

fn color(tab: BrowserTab, x: Int, y: Int) -> TestColor {
  scale = tab.bounding_box(css("canvas")).width / 4800.0
  tab.color_at(css("canvas"), F64(x) * scale, F64(y) * scale)
}

test "a copy is painted where its track says, and no larger than its reach" {
  tab = open_card(squares())
  show = show_of(squares())
  flight = show.flights[0]
  apex = flight.track.spots[flight.look.apex]
  expect apex.y == 900
  go_to(tab, (flight.launch + flight.look.apex) % 120)

  // The square is upright there, and its corners are 200 from its center.
  for (x, y) in [(0, 0), (-120, -120), (120, 120)] {
    expect color(tab, apex.x + x, 900 + y) == green
  }

  for (x, y) in [(-155, 0), (155, 0), (0, -155), (0, 155)] {
    expect color(tab, apex.x + x, 900 + y) != green
  }
}

test "the crowd covers a copy in its first and last frames" {
  tab = open_card(squares())
  flight = show_of(squares()).flights[0]
  age = each(0, flight.track.spots.size - 1)
  at = flight.track.spots[age]
  go_to(tab, (flight.launch + age) % 120)
  for y in (at.y - 240)..=(at.y + 200) by 40 { expect color(tab, at.x, y) != green }
}

test "the count is of the copies in flight, including the last loop's" {
  tab = open_card(squares())

  // They're launched at frames 37 and 97, and each takes 121 frames in the air, with five more at
  // each end to sink its reach into the crowd.
  expect show_of(squares()).flights.map(flight => (flight.launch, flight.track.spots.size))
    == [(37, 131), (97, 131)]
  for (frame, count) in [(36, 2), (37, 3), (47, 3), (48, 2), (119, 2), (0, 2)] {
    go_to(tab, frame)
    expect tab.texts(css(".in-flight")) == ["{count} in flight"]
  }
}

// The colors along a line through the sky, and one through the crowd's waving arms.
fn cross_section(tab: BrowserTab) -> List<TestColor> {
  List.filled_by(80, i => color(tab, 60 + i / 2 * 120, if i % 2 == 0 { 1200 } else { 2300 }))
}

test "the frame after the last is painted just as the first was" {
  tab = open_card()
  wait(100ms)
  first = cross_section(tab)
  go_to(tab, 299)
  expect cross_section(tab) != first
  tab.click("Next frame")
  wait(100ms)
  expect cross_section(tab) == first
}

test "the crowd's cheer repeats each second, so it fits a loop of any length" {
  tab = open_card(Card { ..squares(), fountains: [Fountain { name: "Nothing" }] })
  wait(100ms)
  first = cross_section(tab)
  go_to(tab, 30)
  expect cross_section(tab) != first
  go_to(tab, 60)
  expect cross_section(tab) == first
}

fn hex(color: TestColor) -> Text { "#{color.r.hex(2)}{color.g.hex(2)}{color.b.hex(2)}" }

test "there are no gaps between the people, just below the crowd's line" {
  tab = open_card(squares())
  wait(100ms)

  // The sky and the campus are far redder than any of the crowd's colors.
  expect color(tab, 2400, 2000).r > 0x90
  for x in 20..4800 by 35 { expect color(tab, x, 2410).r <= 0x57 }
}

test "each copy in mixed ink has its own color, and is turned as its pose says" {
  var card = squares()
  card.fountains[0].drawing[0].ink = :mixed
  tab = open_card(card)
  flights = copy show_of(card).flights
  expect flights[0].look.tint != flights[1].look.tint
  for flight in flights {
    // When a square is turned by an eighth, a corner reaches where its side didn't.
    ages = List.filled_by(flight.look.apex - 25, i => i + 25)
    age = ages.max_by(it => (2.0 * pose_at(flight.look, flight.track.spots, it).angle).sin().abs())
      else panic("it has no rise")
    at = flight.track.spots[age]
    go_to(tab, (flight.launch + age) % 120)
    expect hex(color(tab, at.x + 165, at.y)) == party_colors[flight.look.tint]
  }
}

test "a change is painted even while the card is paused" {
  tab = open_card(squares())
  wait(100ms)
  expect color(tab, 100, 0).b < 0xb0
  tab.click("Noon")
  wait(100ms)
  expect color(tab, 100, 0).b > 0xd0
}
