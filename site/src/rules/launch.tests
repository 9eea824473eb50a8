import ./card { Distance, Launch, Motion, Percent, Reach, Speed }
import ./drawing { Stroke }
import ./gesture { Gesture }
import ./older { arch_link, card_in }
import ./shapes { dash, drawn, level, level_crowd, over_level_crowd }
import ./space { Spot, distance, point }
import ./stock { Stock, sample_card }
import ./throw { Throw }

// A parabola from the crowd's line and back to it, which takes `beats` thirtieths of a second.
fn arc(x: Int, drift: Int, height: Int, beats: Size) -> Gesture {
  List.filled_by(beats + 1, i => Spot {
    x: x + drift * i / beats,
    y: 2400 - 4 * height * i * (beats - i) / (beats * beats),
  })
}

fn glide() -> Gesture { [Spot { x: 0, y: 900 }, Spot { x: 2000, y: 800 }] }

// Ten dots a second that follow these throws exactly.
fn dots(paths: List<Gesture>) -> Fountain {
  throws: Throws = paths.map(path => Throw(path))
  dot = Stroke { ink: :black, nib: :pen, outline: [Spot { x: 500, y: 500 }] }
  Fountain { name: "Dots", drawing: [dot], throws, rate: 10, reach: 100, speed: 100, variety: 0 }
}

fn flights_of(fountain: Fountain) -> List<Flight> { show_of(over_level_crowd([fountain])).flights }

fn Flight.first(self) -> Spot { @track.spots[0] }
fn Flight.last(self) -> Spot { @track.spots[@track.spots.size - 1] }
fn Flight.height(self) -> Int { 2400 - @track.spots[@look.apex].y }

test "copies are launched steadily, and all along the crowd" {
  flights = show_of(Card {
    crowd_line: level(2400, from: 1000, to: 3000),
    fountains: [dots([arc(1500, 0, 1500, 60)])],
  }).flights

  expect flights.map(flight => flight.launch) == List.filled_by(50, i => 3 + 6 * i)
  expect flights.all(flight => 1000 <= flight.first().x <= 3000)
  for x in 1000..3000 by 100 {
    expect flights.any(flight => x <= flight.first().x < x + 100)
  }
}

test "each copy takes after the throws that are nearest to it" {
  flights = flights_of(dots([arc(1000, 0, 600, 30), arc(3800, 0, 1800, 90)]))
  for flight in flights {
    (near, far) = (F64(flight.first().x - 1000).powi(2), F64(flight.first().x - 3800).powi(2))
    high_share = near / (near + far)
    frames_above_crowd = flight.track.spots.count(spot => spot.y < 2400)
    expect F64(flight.height()).is_near(600.0 + 1200.0 * high_share, 3.0)
    expect F64(frames_above_crowd).is_near(59.0 + 120.0 * high_share, 1.0)
  }
}

test "copies between a low toss and a high one rise to heights in between" {
  flights = flights_of(dots([arc(1000, 40, 600, 30), arc(3800, -30, 1800, 60)]))
  for (x, height) in [(1000, 600), (2400, 1200), (3800, 1800)] {
    nearby = flights.filter(flight => (flight.first().x - x).abs() <= 100)
    expect not nearby.is_empty() and nearby.all(flight => (flight.height() - height).abs() <= 100)
  }
}

// Goes `swing` to one side and 700 up, and comes back the same way.
fn swoop(x: Int, swing: Int) -> Gesture {
  arc(x, 0, 700, 60).map(spot => Spot { ..spot, x: x + swing * (2400 - spot.y) / 700 })
}

test "swoops to opposite sides never cancel each other out" {
  flights = flights_of(dots([swoop(2000, -1200), swoop(2800, 1200)]))
  swings = flights.map(flight => {
    leaving = flight.track.spots.first_where(spot => spot.y <= 2400) else panic("it never left")
    flight.track.spots[flight.look.apex].x - leaving.x
  })

  expect swings.count(swing => swing <= -1000) == 25 and swings.count(swing => swing >= 1000) == 25
}

test "opposing throws never cancel each other out" {
  flights = flights_of(dots([arc(1000, 900, 1500, 60), arc(3800, -900, 1500, 60)]))
  drifts = flights.map(flight => flight.last().x - flight.first().x)
  expect drifts.count(drift => drift >= 900) == 25 and drifts.count(drift => drift <= -900) == 25
}

test "redrawing a throw changes its own stream's copies, and none of another's" {
  rightward = [arc(1000, 900, 1500, 60), arc(3000, 400, 700, 40)]
  [before, after] = [arc(2000, -900, 1500, 60), arc(4400, -350, 2200, 90)].map(leftward => {
    flights_of(Fountain { ..dots([rightward[0], leftward, rightward[1]]), variety: 100 })
  }) else panic("there are two shows")

  // The 50 copies are shared two to one, and each share is rounded up.
  expect before.size == 34 + 17 and after.size == 34 + 17
  expect before[..34] == after[..34]
  for i in 34..51 { expect before[i].track != after[i].track }
}

// A straight throw from the crowd's line, with how far it goes across and up in each beat.
type DartStart = Int where 1000 <= it <= 3800
type DartDrift = Int where -40 <= it <= 40
type DartRise = Int where 10 <= it <= 70
type DartBeats = Int where 10 <= it <= 40
data Dart { x: DartStart, across: DartDrift, up: DartRise, beats: DartBeats }
type Darts = List<Dart> where it.size <= 8

fn Dart.gesture(self) -> Gesture {
  List.filled_by(@beats + 1, beat => Spot { x: @x + @across * beat, y: 2400 - @up * beat })
}

// A plain model of the blend at x, which gives its whole move across and up, and its frames.
fn blend_at(x: Int, darts: [Dart]) -> (F64, F64, F64) {
  var across = 0.0, up = 0.0, frames = 0.0, total = 0.0
  for dart in darts.sorted_by(it => (it.x - x).abs())[..min(darts.size, 3)] {
    weight = 1.0 / F64(1 + (dart.x - x).pow(2))
    across += weight * F64(dart.across * dart.beats)
    up += weight * F64(dart.up * dart.beats)
    frames += weight * F64(2 * dart.beats)
    total += weight
  }

  (across / total, up / total, frames / total)
}

fn goes_straight(spots: [Spot], across: F64, up: F64, frames: Int) -> Bool {
  for frame in 0..=frames {
    (at, part) = (spots.get(frame) else return false, F64(frame) / F64(frames))
    if not F64(at.x - spots[0].x).is_near(across * part, 0.501) { return false }
    if not F64(2400 - at.y).is_near(up * part, 0.501) { return false }
  }

  true
}

test "each copy follows a blend of the three nearest throws in its own stream" (
  darts: Darts,
  launch: Launch,
  steps: DistanceSteps,
  is_in_front: Bool,
) {
  throws = darts.map(dart => dart.gesture())
  flights =
    flights_of(Fountain { ..dots(throws), rate: 4, launch, distance: 50 * steps, is_in_front })
  var next = 0
  for stream in streams_of(throws, level_crowd()) {
    for _ in 0..(20 * stream.members.size).ceil_div(darts.size) {
      spots = flights[next].track.spots
      start = spots.find_where(spot => spot.y <= 2400) else panic("it never left")
      expect launch == :all_along
        or stream.members.any(i => (darts[i].x - spots[start].x).abs() <= 50 * steps)
      (across, up, duration) = blend_at(spots[start].x, stream.members.map(i => darts[i]))

      // A duration of just half a frame over may be rounded either way.
      expect [duration - 1e-9, duration + 1e-9].any(it => {
        goes_straight(spots[start..], across, up, it.round().to_int_clamped())
      })

      next += 1
    }
  }

  expect next == flights.size
}

test "every cap flutters on its way down, and not on its way up" {
  for flight in flights_of(Fountain { ..dots([arc(1000, 0, 1500, 90)]), flutter: dash() }) {
    sways = flight.track.spots.map(spot => spot.x - flight.first().x)
    expect sways[..=flight.look.apex].all(sway => sway == 0)
    expect sways.min() == -105 and sways.max() == 105
  }
}

// Goes straight up or down from the crowd's line to each of these heights, in 80 frames for each.
fn bobbing(heights: [Int]) -> Gesture {
  ys = [2400][..] + heights.map(height => 2400 - height)
  List.filled_by(40 * heights.size + 1, beat => {
    (from, to) = (ys[beat / 40], ys[beat.ceil_div(40)])
    Spot { x: 1000, y: from + (to - from) * (beat % 40) / 40 }
  })
}

test "a cap flutters as it drops, even if it goes higher afterward" {
  flight = flights_of(Fountain { ..dots([bobbing([1600, 400, 1700])]), flutter: dash() })[0]
  expect flight.track.spots[..flight.look.apex].any(spot => spot.x != flight.first().x)
}

type Level = Int where 0 <= it <= 5
type Levels = List<Level> where it.size <= 3

test "whatever falls does the whole of its flutter in every long drop" (levels: Levels) {
  heights = [1200][..] + levels.map(it => 400 * it)
  motion = each(Motion.tumble, Motion.twirl)
  fountain = Fountain { ..dots([bobbing(heights)]), flutter: dash(), motion, rate: 1 }
  for flight in flights_of(fountain) {
    spots = flight.track.spots
    var dropping = 0
    for age in 1..spots.size {
      dropping = if spots[age].y > spots[age - 1].y { dropping + 1 } else { 0 }

      // It has had 24 frames to ease in, and then a lap.
      if dropping >= 24 + 40 {
        sways = spots[age - 39..=age].map(spot => spot.x - flight.first().x)
        expect sways.min() == -105 and sways.max() == 105
      }
    }
  }
}

test "a violent scribble doesn't slow the flight" {
  violent: Gesture = [Spot { x: 0, y: 0 }, Spot { x: 0, y: 996 }]
  still: Gesture = [Spot { x: 0, y: 0 }, Spot { x: 0, y: 0 }]
  calm = Fountain { ..dots([still]), motion: :fly, speed: 30, reach: 20 }
  frames = flights_of(calm)[0].track.spots.size
  fluttering = flights_of(Fountain { ..calm, flutter: violent })[0].track.spots.size

  // It has a little farther to go at each end, to hide its flutter too.
  expect frames <= fluttering < frames * 11 / 10
}

test "half the speed takes twice as long" {
  flight = flights_of(Fountain { ..dots([arc(1000, 0, 1500, 60)]), speed: 50 })[0]
  expect flight.track.spots.count(spot => spot.y < 2400) == 239
}

// A straight throw from the middle of the crowd, which is as brief as a drawn one can be.
fn flick(across: Int, up: Int) -> Gesture {
  List.filled_by(11, beat => Spot { x: 2400 + across * beat, y: 2400 - up * beat })
}

test "turning up the speed doesn't slow a flick down" {
  frames = [130, 150].map(speed => {
    flight = flights_of(Fountain { ..dots([flick(50, 300)]), motion: :float, speed })[0]
    flight.track.spots.count(spot => 0 < spot.y < 2400)
  })

  expect frames[1] <= frames[0]
}

test "a flick that's slowed to the limit still stops spinning at its highest" {
  flight = flights_of(Fountain { ..dots([arc(1000, 0, 2400, 10)]), speed: 150 })[0]
  highest = flight.track.spots.min_by(spot => spot.y) else panic("it has no spots")
  expect flight.track.spots[flight.look.apex - 1..=flight.look.apex].has(highest)
}

type FlickDrift = Int where -300 <= it <= 300
type FlickRise = Int where 50 <= it <= 300

test "a straight throw is flown straight and evenly, at its speed or else at the limit" (
  across: FlickDrift,
  up: FlickRise,
  speed: Speed,
) {
  frames = (20.0 / (F64(speed) / 100.0)).round()
  longest = F64(10 * max(across.abs(), up))
  step = point(F64(10 * across), F64(-10 * up)) / max(frames, longest / 200.0)
  spots = flights_of(Fountain { ..dots([flick(across, up)]), rate: 1, speed })[0].track.spots
  start = spots.find_where(spot => spot.y <= 2400) else panic("it never left")

  // The limit is kept with a unit to spare, and a spot is rounded by up to half of one.
  for age in start..start + frames.to_int_clamped() - 1 {
    expect distance(spots[age + 1].to_point() - spots[age].to_point(), step) < 3.0
  }
}

test "each thing flies at its own rate, and earlier things are painted over later ones" {
  toss = arc(1000, 0, 1500, 60)
  three_streams = [toss, arc(2000, 900, 900, 30), arc(3000, -900, 900, 30), glide()]
  fountains: List<Fountain> = [
    Fountain { ..dots([toss]), rate: 3 },
    Fountain { ..dots([toss]), drawing: [] },
    Fountain { ..dots(three_streams), rate: 1 },
  ]

  // The last thing asks for only two copies, but none of its streams goes without.
  flights = show_of(Card { seconds: 2, crowd_line: level(2400), fountains }).flights
  expect flights.map(flight => flight.look.fountain) == [2, 2, 2, 0, 0, 0, 0, 0, 0]
}

test "birds that are thrown along the top of the sky all come into sight" {
  high: Gesture = List.filled_by(61, beat => Spot { x: 80 * beat, y: 30 })
  for flight in flights_of(Fountain { ..dots([high]), motion: :fly }) {
    expect flight.track.spots.any(spot => 0 <= spot.x < 4800 and 0 <= spot.y < 2400)
  }
}

test "birds that are thrown from the left with a backswing all first show at the left edge" {
  throw = drawn([(200, 1200, 0), (150, 1200, 200), (4700, 1000, 800)])
  birds = Fountain { ..Stock.birds.fountain(Crowd.along([])), throws: [Throw(throw)], rate: 30 }
  flights = flights_of(birds)
  expect flights.size == 150
  for flight in flights {
    first = flight.track.spots.first_where(spot => 0 <= spot.x < 4800) else panic("it never shows")
    expect flight.first().x < 0 and first.x < 100 and first.y < 2000
  }
}

test "nothing flies until there's both a drawing and a throw" {
  expect flights_of(dots([])).is_empty()
  expect flights_of(Fountain { ..dots([arc(1000, 0, 1500, 60)]), drawing: [] }).is_empty()
}

type Across = Int where -600 <= it <= 5400
type Down = Int where -600 <= it <= 3600
data Corner { x: Across, y: Down }
type Corners = List<Corner> where it.size <= 5
type WildThrows = List<(Corner, Corner, Corners)> where it.size <= 4
type DistanceSteps = Int where 0 <= it <= 30
type OnPad = Int where 0 <= it <= 1000
type Wiggle = List<(OnPad, OnPad)> where it.size <= 5

fn Corner.spot(self) -> Spot { Spot { x: @x, y: @y } }

// Looks at the edges of a copy's square, without the help of `Crowd.hides`.
fn is_showing(show: Show, flight: Flight, at: Spot) -> Bool {
  reach = flight.track.reach
  for x in max(at.x - reach, 0)..=min(at.x + reach, 4799) {
    floor = if flight.is_in_front { 3000 } else { show.crowd.top_at(x) }
    if max(at.y - reach, 0) < floor and at.y + reach >= 0 { return true }
  }

  false
}

test "however wild the throws and the crowd, flights end soon and out of sight" (
  line: Corners,
  wild: WildThrows,
  motion: Motion,
  speed: Speed,
  variety: Percent,
  reach: Reach,
  wiggle: Wiggle,
  launch: Launch,
  steps: DistanceSteps,
  is_in_front: Bool,
) {
  throws: List<Gesture> =
    wild.map(((from, to, between)) => ([from][..] + between + [to]).map(it => it.spot()))
  flutter = Gesture.of(wiggle.map(((x, y)) => Spot { x, y }))
  fountain = Fountain {
    ..dots(throws),
    rate: 2,
    motion,
    speed,
    variety,
    reach,
    flutter,
    launch,
    distance: 50 * steps,
    is_in_front,
  }

  show = show_of(Card { seconds: 2, crowd_line: line.map(it => it.spot()), fountains: [fountain] })
  for flight in show.flights {
    expect flight.is_in_front == is_in_front
    expect not is_showing(show, flight, flight.first())
      and not is_showing(show, flight, flight.last())
    expect flight.track.spots.size < 70 * 60
  }
}

test "the fullest and slowest card is planned, with as many copies after its seam as before" {
  set_time_limit(120s)
  throws: List<Gesture> = List.filled_by(8, i => arc(1000 + 400 * i, 250 * (i - 4), 2900, 180))
  is_in_front = each(false, true)
  flutter: Gesture = List.filled_by(181, i => Spot { x: i % 2 * 1000, y: i % 3 * 500 })
  fountains: List<Fountain> = List.filled_by(5, i => Fountain {
    ..dots(throws),
    flutter,
    motion: Motion.all[i % 4],
    rate: 30,
    reach: 320,
    speed: 30,
    variety: 100,
    is_in_front,
  })

  show = show_of(Card { seconds: 8, crowd_line: level(2400), fountains })
  expect show.flights.size == 5 * 30 * 8

  // Counting launches and landings gives the number in flight, without asking for a frame's list.
  var count = show.frame(0).size
  expect count > 2500
  for frame in 1..=480 {
    count += show.flights.count(flight => flight.launch % 480 == frame % 480)
    count -= show.flights.count(it => (it.launch + it.track.spots.size) % 480 == frame % 480)
    expect show.frame(frame).size == count
  }

  expect count == show.frame(0).size
}

fn near(card: Card, within: Distance) -> Card {
  fountain = Fountain { ..card.fountains[0], launch: :near_throws, distance: within }
  Card { ..card, fountains: [fountain] }
}

// The places of the copies in each of the first thing's streams.
fn places_of(card: Card) -> List<List<Int>> {
  launchers_of(card.fountains[0], 0, card.seconds, Crowd.along(card.crowd_line))
    .map(launcher => List.filled_by(launcher.copies, number => launcher.place(number)))
}

fn ends_off_a_side(flight: Flight) -> Bool { not (0 <= flight.last().x < 4800) }

test "two throws inward from the corners make an arch, once they launch near my throws" {
  arch = card_in(arch_link)
  expect show_of(arch).flights.count(ends_off_a_side) > 10
  [rightward, leftward] = places_of(near(arch, 300)) else panic("there are two streams")
  expect rightward.size == 20 and rightward.all(place => 0 <= place <= 600)
  expect leftward.size == 20 and leftward.all(place => 4200 <= place <= 4800)
  expect show_of(near(arch, 300)).flights.count(ends_off_a_side) == 0

  // The distance counts for nothing once it's back on All along.
  var back = near(arch, 1500)
  back.fountains[0].launch = :all_along
  expect show_of(back).flights == show_of(arch).flights
}

test "a start beyond the crowd counts as at its end, and each stretch launches all through the loop" {
  throws: Throws = [800, 2400].map(x => Throw(arc(x, 0, 1500, 60)))
  caps = Fountain { name: "Caps", drawing: dots([]).drawing, throws }
  card = Card { crowd_line: level(2400, from: 1000, to: 3800), fountains: [caps] }

  // These go straight up and down, so a flight's x is its place.
  flights = show_of(near(card, 200)).flights
  expect flights.size == 40
  for (first, last) in [(1000, 1200), (2200, 2600)] {
    own = flights.filter(flight => first <= flight.first().x <= last)
    expect own.size == 20
    for second in 0..5 {
      expect own.count(flight => flight.launch / 60 == second) == 4
    }
  }

  xs = show_of(near(card, 0)).flights.map(flight => flight.first().x)
  expect xs.count(x => x == 1000) == 20 and xs.count(x => x == 2400) == 20
}

test "a stretch is cut to the card's edge at the top and the sides" {
  (start, step, first, last) = each(
    (Spot { x: 4700, y: 0 }, Spot { x: 0, y: 100 }, 4400, 4800),
    (Spot { x: 0, y: -200 }, Spot { x: 100, y: 0 }, 0, 300),
    (Spot { x: 4800, y: 2900 }, Spot { x: -100, y: 0 }, 2600, 3000),
  )

  path: Gesture = List.filled_by(21, i => Spot { x: start.x + step.x * i, y: start.y + step.y * i })
  card = Card { crowd_line: level(2400, from: 2000, to: 2800), fountains: [dots([path])] }

  // They keep going straight, and so start level with their places.
  places = show_of(near(card, 300)).flights
    .map(it => if step.x == 0 { it.first().x } else { it.first().y })
  expect places.all(place => first <= place <= last)
  expect places.any(place => place < first + 20) and places.any(place => place > last - 20)
}

test "each stretch's copies are spread along it and over the loop, however many throws there are" {
  count = each(1..=8)
  rate = each(3, 8, 29)
  throws: List<Gesture> = List.filled_by(count, i => arc(300 + 600 * i, 0, 1500, 10))
  card = over_level_crowd([Fountain { ..dots(throws), rate }])
  flights = show_of(near(card, 250)).flights
  expect flights.size == 5 * rate
  for i in 0..count {
    own = flights.filter(flight => (flight.first().x - 300 - 600 * i).abs() <= 250)
    expect flights.size / count <= own.size <= flights.size.ceil_div(count)

    // No gap is more than twice an even share.
    xs = ([50, 550][..] + own.map(flight => flight.first().x - 600 * i)).sorted()
    times = own.map(flight => flight.launch) + [own[0].launch + 300]
    for j in 1..xs.size { expect (xs[j] - xs[j - 1]) * own.size <= 2 * 500 }

    for j in 1..times.size { expect (times[j] - times[j - 1]) * own.size <= 2 * 300 }
  }
}

test "stretches that overlap each have their share, and don't launch in pairs" {
  throws: List<Gesture> = [1000, 1000, 3000].map(x => arc(x, 0, 1500, 10))
  card = Card { seconds: 3, crowd_line: level(2400), fountains: [dots(throws)] }
  xs = show_of(near(card, 300)).flights.map(flight => flight.first().x)
  expect xs.count(x => 700 <= x <= 1300) == 20 and xs.count(x => 2700 <= x <= 3300) == 10
  expect Set.of(xs).size == 30
}

test "a cap in front of the crowd rises from below the card and falls out of it, with no jolt" {
  for flight in flights_of(Fountain { ..dots([arc(1000, 0, 1500, 60)]), is_in_front: true }) {
    ys = flight.track.spots.map(spot => spot.y)
    expect 3100 <= ys[0] < 3150 and 3100 <= ys[ys.size - 1] < 3150 and flight.height() == 1500
    for i in 2..ys.size { expect (ys[i] - 2 * ys[i - 1] + ys[i - 2]).abs() <= 4 }
  }
}

test "a thing in front whose throw ends in the crowd goes on as its motion says" {
  dive: Gesture = List.filled_by(31, i => Spot { x: 100 * i, y: 1800 + 30 * i })
  (motion, leaves_by) = each(
    (Motion.tumble, "bottom"),
    (Motion.twirl, "bottom"),
    (Motion.fly, "bottom"),
    (Motion.float, "top"),
  )

  behind = Fountain { ..dots([dive]), motion, launch: :near_throws, distance: 0 }
  expect flights_of(behind)[0].last() == Spot { x: 3000, y: 2700 }
  end = flights_of(Fountain { ..behind, is_in_front: true })[0].last()
  expect end.x > 3000 and if leaves_by == "top" { end.y < -100 } else { end.y >= 3100 }
}

fn switched(card: Card, index: Int) -> Card {
  var changed = copy card
  changed.fountains[index].is_in_front = not card.fountains[index].is_in_front
  changed
}

// The sample's uneven crowd, with all five ready-made things.
fn full_sample() -> Card {
  crowd = Crowd.along(sample_card().crowd_line)
  Card { ..sample_card(), seconds: 2, fountains: Stock.all.map(stock => stock.fountain(crowd)) }
}

test "switching a thing only adds to the ends of its own paths, and changes no other's flights" {
  index = each(0..5)
  launch = each(Launch.all_along, Launch.near_throws)
  var card = full_sample()
  for edit fountain in card.fountains { fountain.launch = launch }

  // A flutter's phase counts from the start of a flight, so it would blur the comparison.
  card.fountains[index].flutter = none
  (before, after) = (show_of(card).flights, show_of(switched(card, index)).flights)
  expect before.size == after.size
  for i, flight in before {
    if flight.look.fountain != index {
      expect after[i] == flight
      continue
    }

    expect after[i].is_in_front and after[i].launch == flight.launch
    expect after[i].track.reach == flight.track.reach and after[i].look.tint == flight.look.tint
    spots = after[i].track.spots
    lead = spots.find(flight.first()) else panic("it doesn't pass where it used to start")
    expect spots[lead..lead + flight.track.spots.size] == flight.track.spots
  }
}
