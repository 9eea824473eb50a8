// The proofs put a copy's square behind the crowd's line or off the card when it comes and goes.
// These read the canvas, to check that it can't be seen then, and that nothing else hides it.
import test_tabs { TestColor }
import ../helpers { open_card }
import ../rules/card { Card, CrowdLine, Fountain, Motion, Reach, Sky }
import ../rules/crowd { Crowd }
import ../rules/drawing { Drawing, Nib, Stroke }
import ../rules/gesture { Gesture }
import ../rules/launch { show_of }
import ../rules/shapes { level, through }
import ../rules/show { Show, Sighting }
import ../rules/space { Spot }
import ../rules/throw { Throw }
import ./probes { Canvas, canvas_in, disc, gap, ring_round, rising_discs }

with test_tabs

type Ground = level | slope | dips | mound | cliffs | overhang | off_the_card

fn Ground.line(self) -> CrowdLine {
  through(match self {
    :level => [(0, 2400), (4800, 2400)][..]
    :slope => [(0, 2900), (4800, 1500)][..]
    :dips => [
      (0, 2000), (1100, 2850), (2200, 2000), (3300, 2000), (3400, 2900), (3500, 2000), (4800, 2100),
    ][..]
    :mound => [(1900, 1700), (2900, 1600)][..]
    :cliffs => [(0, 2700), (1500, 2700), (1500, 1500), (3000, 1500), (3010, 2800), (4800, 2800)][..]
    :overhang => [(400, 2700), (4200, 2600), (3300, 1700), (1500, 1900)][..]
    :off_the_card => [(-600, -600), (900, -100), (2400, 3600), (5400, 2000)][..]
  })
}

// A second-long toss from the middle of the crowd, which is let go on its way down.
fn tossed(drawing: Drawing, reach: Reach, motion: Motion, crowd_line: CrowdLine) -> Card {
  y = Crowd.along(crowd_line).top_at(2400)
  toss: Gesture = List.filled_by(31, i => Spot { x: 2400 + 12 * i, y: y - 3 * i * (40 - i) })
  fountain = Fountain {
    name: "Thing",
    drawing,
    throws: [Throw(toss)],
    motion,
    reach,
    rate: 1,
    variety: 0,
  }

  Card { seconds: 2, crowd_line, fountains: [fountain] }
}

// At sunset, the sky, the campus and green ink are all lighter than the back row in some channel.
fn is_crowd(color: TestColor) -> Bool { color.r <= 0x57 and color.g <= 0x30 and color.b <= 0x6a }

test "what's behind the crowd is far redder than it, so a gap would be noticed" {
  canvas = canvas_in(open_card(tossed([], 320, :tumble, level(2400))))
  expect canvas.color(Spot { x: 2400, y: 2000 }).r > 0x90
}

test "whatever the line's shape, the crowd covers every pixel just below it, and what's behind" {
  set_time_limit(120s)
  line = Ground.all[each(0..Ground.all.size)].line()
  var card = tossed(disc(:green), 320, :tumble, line)
  card.fountains[0].rate = 30
  canvas = canvas_in(open_card(card))
  crowd = Crowd.along(line)
  var covered = 0
  for x in 0..canvas.width {
    (left, right) = (x * 4800 / canvas.width, ((x + 1) * 4800 - 1) / canvas.width)
    top = (max(crowd.top_at(left), crowd.top_at(right)) * canvas.height).ceil_div(3000)
    if top >= canvas.height { continue }
    expect is_crowd(canvas.pixel(x, top))
    if x % 4 == 0 {
      expect is_crowd(canvas.pixel(x, top + x * 7 % (canvas.height - top)))
    }

    covered += 1
  }

  expect covered > canvas.width / 3 and not is_crowd(canvas.color(Spot { x: 4000, y: 300 }))
}

// The card, beside the same card with nothing drawn.
data Pair { show: Show, full: Canvas, empty: Canvas }

fn pair_of(card: Card) -> Pair {
  var bare = copy card
  bare.fountains[0].drawing = []
  Pair {
    show: show_of(card),
    full: canvas_in(open_card(card)),
    empty: canvas_in(open_card(bare, browser: "other")),
  }
}

// Goes to the frame that has this copy, and counts the spots that it colors. Those that another
// copy could reach are left out.
fn Pair.inked(self, seen: Sighting, spots: [Spot]) -> Int {
  frame = (@show.flights[seen.flight].launch + seen.age) % @show.length
  others = @show.frame(frame).filter(other => other != seen)
  clear = spots.filter(spot => {
    others.all(other => {
      apart = (@show.spot_of(other).to_point() - on_card(spot).to_point()).length()
      apart > F64(@show.flights[other.flight].track.reach + 20)
    })
  })

  expect clear.size > spots.size / 3
  @full.go_to(frame)
  @empty.go_to(frame)
  clear.count(spot => @full.color(spot) != @empty.color(spot))
}

fn on_card(spot: Spot) -> Spot { Spot { x: spot.x.clamp(0, 4799), y: spot.y.clamp(0, 2999) } }

test "a large copy leaves no mark in its first and last frames, on either side of any crowd" {
  set_time_limit(120s)
  (ground, motion) = each(
    (Ground.level, Motion.tumble),
    (Ground.slope, Motion.tumble),
    (Ground.dips, Motion.tumble),
    (Ground.mound, Motion.twirl),
    (Ground.cliffs, Motion.float),
    (Ground.overhang, Motion.fly),
  )

  var card = tossed(disc(:green), 320, motion, ground.line())
  card.fountains[0].is_in_front = each(false, true)
  pair = pair_of(card)
  for number, flight in pair.show.flights {
    for age in [0, flight.track.spots.size - 1] {
      at = flight.track.spots[age]
      seen = Sighting { flight: number, age }
      expect pair.inked(seen, ring_round(at, 305, 40) + ring_round(at, 360, 40)) == 0
      if ground == :level {
        middle = List.filled_by(13, i => Spot { x: at.x, y: at.y + 40 * (i - 6) })
        expect pair.inked(seen, middle) == 0
      }
    }
  }

  // The same look finds it once it's up.
  age = 40
  spots = ring_round(pair.show.flights[0].track.spots[age], 305, 40)
  expect pair.inked(Sighting { flight: 0, age }, spots) > 0
}

test "a copy's ink stays within its reach, however it's drawn and turned" {
  set_time_limit(120s)
  (nib, corners, reach, motion) = each(
    (Nib.shape, through([(0, 0), (1000, 0), (1000, 1000), (0, 1000)]), 320, Motion.tumble),
    (Nib.brush, through([(0, 0), (1000, 1000), (1000, 0), (0, 1000)]), 320, Motion.twirl),
    (Nib.shape, through([(900, 700), (1000, 1000), (700, 960)]), 200, Motion.fly),
    (Nib.brush, through([(1000, 0)]), 320, Motion.float),
    (Nib.brush, through([(0, 1000)]), 20, Motion.tumble),
  )

  drawing: Drawing = [Stroke { ink: :green, nib, outline: corners }]
  pair = pair_of(tossed(drawing, reach, motion, level(2600)))
  for age in [34, 43, 57] {
    (seen, at) = (Sighting { flight: 0, age }, pair.show.flights[0].track.spots[age])

    // A pixel is six units wide, and one that the edge only touches may be tinted.
    expect pair.inked(seen, ring_round(at, reach + 9, 60)) == 0
    expect pair.inked(seen, ring_round(at, 0, 1)) == 1
  }
}

test "a small copy doesn't vanish behind a letter" {
  set_time_limit(120s)
  var card = Card { ..rising_discs(), greeting: "I" }
  card.fountains[0].reach = 20
  pair = pair_of(card)
  spots = pair.show.flights[0].track.spots
  age = spots.find_where(spot => spot.y <= 480) else panic("it never got up to the greeting")
  expect pair.inked(Sighting { flight: 0, age }, ring_round(spots[age], 6, 4)) > 0
}

test "every copy that's in the open shows, whatever the sky and the words" {
  set_time_limit(120s)
  (sky, words) = each(
    (Sky.noon, "Congratulations!"),
    (Sky.sunset, "██████████████████████████████"),
    (Sky.blossom, "WWWWWWWWWWWWWWWW"),
    (Sky.night, "🎓🎉🎓🎉🎓🎉🎓🎉"),
  )

  var card = Card { ..rising_discs(), sky, greeting: words, message: words, crowd_line: [] }
  card.fountains[0] = Fountain { ..card.fountains[0], rate: 30, reach: 20, speed: 30 }
  pair = pair_of(card)
  for frame in [0, 41, 83] {
    pair.full.go_to(frame)
    spots = pair.show.frame(frame).map(seen => pair.show.spot_of(seen))
    in_the_open = spots.filter(spot => spot == on_card(spot))
    expect in_the_open.size > 60
    for spot in in_the_open {
      expect gap(pair.full.color(spot), pair.empty.color(spot)) >= 40
    }
  }
}
