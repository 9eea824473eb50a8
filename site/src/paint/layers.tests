// These read the canvas, to check which covers which: the things, the crowd and the words.
import codec
import test_tabs { TestColor, css }
import ../helpers { open_card }
import ../rules/card { Card, Fountain }
import ../rules/drawing { Ink }
import ../rules/launch { show_of }
import ../rules/pose { pose_at }
import ../rules/shapes { over_level_crowd }
import ../rules/show { Flight, Show, Sighting }
import ../rules/space { Spot, nearest_spot, point }
import ../rules/throw { Throw }
import ./probes { Canvas, canvas_in, disc, foot_of_swoop, gap, lowest_frame, ring_round, swooper }

with test_tabs

// Where a copy's soft edge lies over another of its color, each channel may be rounded a little.
fn is_ink(color: TestColor, ink: Ink) -> Bool {
  some([r, g, b]) = codec.from_hex(ink.color_for(0)[1..]) else panic("an ink has three channels")
  gap(color, TestColor { r, g, b, a: 255 }) <= 6
}

fn canvas_at(card: Card, frame: Int, browser: Str = "tab") -> Canvas {
  canvas = canvas_in(open_card(card, browser: browser))
  canvas.go_to(frame)
  canvas
}

// A grid over a swooper's square as it's turned and flapped, out to two pixels from its sides.
fn spots_on(show: Show, seen: Sighting) -> List<Spot> {
  pose = pose_at(show.flights[seen.flight].look, show.flights[seen.flight].track.spots, seen.age)
  along = point(pose.angle.cos(), pose.angle.sin())
  List.filled_by(81, i => {
    x = F64(i % 9 - 4) / 4.0 * (104.0 - 12.0)
    y = F64(i / 9 - 4) / 4.0 * (104.0 * pose.height.abs() - 12.0)
    nearest_spot(show.spot_of(seen).to_point() + along * x + along.perpendicular() * y)
  })
}

test "at the foot of its swoop, a copy is lost behind the crowd, and whole in front of it" {
  set_time_limit(120s)
  is_in_front = each(false, true)
  card = over_level_crowd([Fountain { ..swooper(:green), is_in_front }])
  (show, frame) = (show_of(card), lowest_frame(card))
  expect show.flights.size == 5
  seen = show.frame(frame).first_where(it => show.spot_of(it) == foot_of_swoop)
    else panic("no copy is there")
  canvas = canvas_at(card, frame)
  expect canvas.tab.texts(css(".course")) == ["Rightward from the left"]
  for spot in spots_on(show, seen) { expect is_ink(canvas.color(spot), :green) == is_in_front }
}

test "no head or arm covers a copy that's in front of the crowd" {
  set_time_limit(120s)
  is_in_front = each(false, true)
  skim = Throw(List.filled_by(121, beat => Spot { x: 40 * beat, y: 2280 }))
  skimmer = Fountain {
    ..swooper(:green),
    drawing: disc(:green),
    throws: [skim],
    motion: :float,
    is_in_front,
  }

  card = over_level_crowd([skimmer])
  show = show_of(card)

  // These are all above the crowd's line, where there are only heads and arms.
  spots = show.frame(20)
    .map(seen => show.spot_of(seen))
    .filter(at => 200 < at.x < 4600)
    .flat_map(at => ring_round(at, 50, 20) + ring_round(at, 110, 40))
  expect spots.size >= 180
  canvas = canvas_at(card, 20)
  covered = spots.count(spot => not is_ink(canvas.color(spot), :green))
  expect if is_in_front { covered == 0 } else { covered > 20 }
}

test "a thing in front covers one that isn't, and otherwise the earlier covers the later" {
  set_time_limit(120s)
  (is_red_in_front, is_blue_in_front, on_top) = each(
    (false, false, Ink.red),
    (true, true, Ink.red),
    (true, false, Ink.red),
    (false, true, Ink.blue),
  )

  red = Fountain { ..swooper(:red), rate: 30 }
  blue = Fountain { ..swooper(:blue), rate: 30, is_in_front: is_blue_in_front }
  card = over_level_crowd([Fountain { ..red, is_in_front: is_red_in_front }, blue])
  show = show_of(card)
  expect show.flights[150..].map(it => (it.launch, it.track, it.look))
    == show_of(over_level_crowd([red])).flights.map(it => (it.launch, it.track, it.look))

  // Each thing's copies make an unbroken ribbon along the swoop.
  canvas = canvas_at(card, 7)
  for spot in red.throws[0].path[1..120] {
    color = canvas.color(spot)
    if spot.y < 2100 or is_red_in_front or is_blue_in_front {
      expect is_ink(color, on_top)
    } else if spot.y > 2410 {
      expect not is_ink(color, :red) and not is_ink(color, :blue)
    }
  }
}

test "a thing stays behind the crowd while another is in front" {
  small = Fountain { ..swooper(:blue), reach: 20, is_in_front: true }
  canvas = canvas_at(over_level_crowd([Fountain { ..swooper(:red), rate: 30 }, small]), 7)
  expect is_ink(canvas.color(Spot { x: 1200, y: 1890 }), :red)
  for spot in ring_round(foot_of_swoop, 40, 12) { expect not is_ink(canvas.color(spot), :red) }
}

fn Canvas.through_the_words(self) -> List<TestColor> {
  List.filled_by(480, i => @color(Spot { x: 10 * i, y: 440 + i % 3 * 50 }))
}

test "the words show over a copy just the same, whichever side of the crowd it's on" {
  set_time_limit(120s)
  level = Throw(List.filled_by(121, beat => Spot { x: 40 * beat, y: 500 }))
  behind = Card {
    ..over_level_crowd([Fountain { ..swooper(:green), throws: [level] }]),
    greeting: "Congratulations!",
  }

  var in_front = copy behind
  in_front.fountains[0].is_in_front = true
  expect show_of(in_front).flights.map(flight => Flight { ..flight, is_in_front: false })
    == show_of(behind).flights

  (first, second) = (canvas_at(behind, 0), canvas_at(in_front, 0, browser: "other"))
  for frame in [0, 23, 299] {
    first.go_to(frame)
    second.go_to(frame)
    colors = second.through_the_words()
    expect colors == first.through_the_words() and colors.any(color => is_ink(color, :green))
  }
}
