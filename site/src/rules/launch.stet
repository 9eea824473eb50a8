// Turns a card into its show, by planning the flight of every copy in one loop.
import random { Rng }
import ./blend { Toss }
import ./card { Card, Fountain, Seconds, Throws }
import ./coast { Cover, has_run }
import ./course { oppose }
import ./crowd { Crowd }
import ./drawing { party_colors }
import ./flutter { Flutter }
import ./pace { slowed }
import ./places { is_place_for, place_for, place_of, spread }
import ./pose { Look }
import ./show { Flight, Show, frames_a_second }
import ./source { Source }
import ./space { Point, nearest_spot }
import ./streams { Stream, streams_of }
import ./track { Track }

// At full variety, each throw may seem up to this much farther from a copy than it is. That lets
// copies differ even if all the throws were drawn from one place.
const widest_doubt = 1500.0

pub fn show_of(card: Card) -> Show {
  claim result.length == card.seconds * frames_a_second
  claim result.crowd == Crowd.along(card.crowd_line)

  // Each flight is a copy from one stream of a thing that's been drawn.
  claim every flight in result.flights {
    0 <= flight.look.fountain < card.fountains.size
      and is_copy_of(flight, card.fountains[flight.look.fountain], card.seconds, result.crowd)
  }

  // No copy is missing, and each thing has as many as its rate asks for.
  claim every index, fountain in card.fountains {
    has_every_copy(result.flights, fountain, index, card.seconds, result.crowd)
  }

  claim every index, fountain in card.fountains {
    is_at_rate(
      result.flights.count(flight => flight.look.fountain == index),
      fountain,
      card.seconds,
    )
  }

  // Each is on the side of the crowd that its thing asks for, and earlier things come later.
  claim every flight in result.flights {
    flight.is_in_front == card.fountains[flight.look.fountain].is_in_front
  }

  claim has_earlier_things_last(result.flights)

  var show = Show(Crowd.along(card.crowd_line), card.seconds * frames_a_second)
  for index, fountain in reverse card.fountains {
    // The show has all the copies of the fountains so far, and no others.
    invariant every flight in show.flights {
      index <= flight.look.fountain < card.fountains.size
        and is_copy_of(flight, card.fountains[flight.look.fountain], card.seconds, show.crowd)
    }

    invariant every flight in show.flights {
      flight.is_in_front == card.fountains[flight.look.fountain].is_in_front
    }

    invariant has_earlier_things_last(show.flights)
    invariant every done in index..card.fountains.size {
      has_every_copy(show.flights, card.fountains[done], done, card.seconds, show.crowd)
    }

    // A later fountain's copies don't change an earlier one's count.
    invariant every done in index..card.fountains.size {
      is_at_rate(
        show.flights.count(flight => flight.look.fountain == done),
        card.fountains[done],
        card.seconds,
      )
    }

    show.add(copies_of(fountain, index, card.seconds, show.crowd))
  }

  show
}

// All of one fountain's flights, in a loop of this many seconds.
fn copies_of(fountain: Fountain, index: Int, seconds: Seconds, crowd: Crowd) -> List<Flight> {
  claim every flight in result { flight.has_hidden_ends(crowd) }
  claim every flight in result {
    flight.look.fountain == index and is_copy_of(flight, fountain, seconds, crowd)
  }

  claim every flight in result { flight.is_in_front == fountain.is_in_front }
  claim has_every_copy(result, fountain, index, seconds, crowd)
  claim is_at_rate(result.size, fountain, seconds)

  if fountain.drawing.is_empty() { return [] }
  launchers = launchers_of(fountain, index, seconds, crowd)
  proof shares_add_up(launchers, fountain.rate * seconds, fountain.throws.size)
  var copies = List<Flight>()
  for done, launcher in launchers {
    invariant copies.size == launchers[..done].sum(it => it.copies)
    invariant every earlier in 0..done { has_launched(copies, launchers[earlier], seconds) }

    copies.append(List.filled_by(launcher.copies, number => {
      launcher.flight(number, seconds * frames_a_second)
    }))
  }

  copies
}

// One stream of a fountain, ready to launch. Its `fountain` has only that stream's throws, so no
// others can get into a blend. `seed` makes its chances the same every time. Its copies start
// along `crowd`, which is the card's. They're hidden by `cover`, which has that same crowd, or
// nobody if they fly in front of it.
type Launcher {
  fountain: Fountain,
  fountain_index: Int,
  source: Source,
  crowd: Crowd,
  flutter: Flutter,
  cover: Cover,
  copies: Int,
  seed: Int,
}
  claim not @fountain.throws.is_empty() and @copies >= 1
  claim @cover.crowd == @crowd.covering(@fountain.is_in_front)
  claim every a in @fountain.throws {
    every b in @fountain.throws { not oppose(a.path, b.path) }
  }

// The streams share the fountain's copies by how many throws each has, rounded up.
fn launchers_of(fountain: Fountain, index: Int, seconds: Seconds, crowd: Crowd) -> List<Launcher> {
  spec streams = streams_of(fountain.paths(), crowd)
  claim result.size == streams.size
  claim every number, launcher in result { has_just(launcher, streams[number], fountain) }
  claim every number, launcher in result {
    identical(launcher, Launcher(fountain, index, streams[number], seconds, crowd))
  }

  claim every launcher in result { launcher.fountain_index == index and launcher.crowd == crowd }

  claim result.sum(launcher => launcher.fountain.throws.size) == fountain.throws.size
  claim every launcher in result {
    (launcher.copies - 1) * fountain.throws.size
      < fountain.rate * seconds * launcher.fountain.throws.size
      <= launcher.copies * fountain.throws.size
  }

  streams_of(fountain.paths(), crowd)
    .map(stream => Launcher(fountain, index, stream, seconds, crowd))
}

fn Launcher.new(
  fountain: Fountain,
  index: Int,
  stream: Stream,
  seconds: Seconds,
  crowd: Crowd,
) -> Launcher {
  proved require streams_of(fountain.paths(), crowd).has(stream)

  flutter = Flutter(fountain.flutter)
  Launcher {
    fountain: Fountain {
      ..fountain,
      throws: stream.members.map(member => fountain.throws[member]),
    },
    fountain_index: index,
    source: stream.source,
    crowd,
    flutter,
    cover: Cover {
      crowd: crowd.covering(fountain.is_in_front),
      reach: fountain.reach + flutter.reach.to_int_clamped(0, 1000) + 1,
    },
    copies: (fountain.rate * seconds * stream.members.size).ceil_div(fountain.throws.size),
    seed: 1 + index * 100 + stream.members[0],
  }
}

fn Launcher.flight(self, number: Size, loop_length: Size) -> Flight {
  claim result.has_hidden_ends(@crowd) and result.is_in_front == @fountain.is_in_front
  claim result.look.fountain == @fountain_index
  claim 0 <= result.look.tint < party_colors.size
  claim 1 <= result.track.reach <= @fountain.reach

  var rng = random.stream(@seed, number)
  var path = @path(number, edit rng)
  var look = @look(path, edit rng)
  @flutter.apply(edit path, if look.motion.falls() { look.apex } else { 0 }, look.phase)

  // Slowing the way up puts off the apex.
  look.apex = slowed(path[..=look.apex]).size - 1
  route = slowed(path).map(nearest_spot)

  shrinking = 1.0 - 0.45 * @variety() * rng.float()
  reach = (F64(@fountain.reach) * shrinking).round().to_int_clamped(1, @fountain.reach)
  moment = (F64(number) + spread(@seed)) / F64(@copies)
  launch = (moment * F64(loop_length)).floor().to_int_clamped(0, loop_length)
  track = Track.along(route, reach, @cover.crowd)
  Flight { launch, track, look, is_in_front: @fountain.is_in_front }
}

fn Launcher.variety(self) -> F64 { F64(@fountain.variety) / 100.0 }

// A factor that's within `most` of 1 at full variety, and is just 1 with none.
fn Launcher.wobble(self, most: F64, edit rng: Rng) -> F64 {
  1.0 + most * @variety() * (2.0 * rng.float() - 1.0)
}

fn Launcher.place(self, number: Size) -> Int {
  claim is_place_for(result, number, @fountain, @source, @crowd)

  place_for(number, @fountain, @source, @crowd, @copies, @seed)
}

// Where a copy would be in each frame, if it didn't flutter.
fn Launcher.path(self, number: Size, edit rng: Rng) -> List<Point> {
  // Apart from the coasting at its ends, it's an average of the stream's throws, from its place.
  claim any toss: Toss {
    toss.is_average_of(@fountain.throws)
      and toss.starts_at(@place(number), @source)
      and has_run(result, toss.path(@fountain.throws))
  }

  throws = @fountain.throws
  place = @place(number)
  var distances = List<F64>()
  for throw in throws {
    invariant blend.are_in_range(distances)

    doubt = widest_doubt * @variety() * rng.float()
    prove 0.0 <= doubt <= 1501.0
    prove (place_of(throw, @source) - place).abs() <= 10_000
    distances.push(F64((place_of(throw, @source) - place).abs()) + doubt)
  }

  shares = blend.nearest_shares(distances)
  start = blend.blended_start(throws, shares, @source, place, @crowd)
  scale = @wobble(0.25, edit rng)
  pace = F64(@fountain.speed) / 100.0 * @wobble(0.2, edit rng)
  seconds = blend.blended_seconds(throws, shares) / pace
  frames = (seconds * F64(frames_a_second)).round().to_int_clamped(1, 10_000)
  toss = Toss { shares, start, scale, frames }
  prove toss.is_average_of(throws) and toss.starts_at(place, @source)
  coast.completed(toss.path(throws), @source, @fountain.motion, pace, @cover)
}

fn Launcher.look(self, path: [Point], edit rng: Rng) -> Look {
  var apex: Size = 0
  for frame, at in path {
    if at.y < path[apex].y { apex = frame }
  }

  direction = if path[apex].x < path[0].x { -1 } else { 1 }
  Look {
    fountain: @fountain_index,
    motion: @fountain.motion,
    tint: rng.below(party_colors.size),
    apex,
    turns: direction * rng.between(1, 2),
    phase: rng.float(),
  }
}

// It has all of the stream's throws and no others, with the fountain's own drawing and settings.
spec fn has_just(launcher: Launcher, stream: Stream, fountain: Fountain) -> Bool {
  launcher.source == stream.source
    and Fountain { ..launcher.fountain, throws: fountain.throws } == fountain
    and launcher.fountain.throws.size == stream.members.size
    and every i, member in stream.members {
      0 <= member < fountain.throws.size and launcher.fountain.throws[i] == fountain.throws[member]
    }
}

spec fn is_copy_of(flight: Flight, fountain: Fountain, seconds: Seconds, crowd: Crowd) -> Bool {
  not fountain.drawing.is_empty()
    and any launcher in launchers_of(fountain, flight.look.fountain, seconds, crowd) {
      any number in 0..launcher.copies {
        identical(flight, launcher.flight(number, seconds * frames_a_second))
      }
    }
}

spec fn has_earlier_things_last(flights: [Flight]) -> Bool {
  every j in 0..flights.size {
    every i in 0..j { flights[i].look.fountain >= flights[j].look.fountain }
  }
}

// A launcher has at least one copy, so no stream is left out.
spec fn has_every_copy(
  flights: [Flight],
  fountain: Fountain,
  index: Int,
  seconds: Seconds,
  crowd: Crowd,
) -> Bool {
  opaque

  fountain.drawing.is_empty() or every launcher in launchers_of(fountain, index, seconds, crowd) {
    has_launched(flights, launcher, seconds)
  }
}

spec fn has_launched(flights: [Flight], launcher: Launcher, seconds: Seconds) -> Bool {
  every number in 0..launcher.copies {
    any flight in flights {
      identical(flight, launcher.flight(number, seconds * frames_a_second))
    }
  }
}

// There are as many copies as were asked for. Rounding up adds less than one for each throw.
spec fn is_at_rate(copies: Int, fountain: Fountain, seconds: Int) -> Bool {
  if fountain.drawing.is_empty() or fountain.throws.is_empty() { return copies == 0 }
  fountain.rate * seconds <= copies < fountain.rate * seconds + fountain.throws.size
}

// `wanted` copies are shared among `throws` throws, of which these launchers have some.
proof fn shares_add_up(launchers: [Launcher], wanted: Int, throws: Size) {
  require every launcher in launchers {
    (launcher.copies - 1) * throws
      < wanted * launcher.fountain.throws.size
      <= launcher.copies * throws
  }

  spec copies = launchers.sum(launcher => launcher.copies)
  spec theirs = launchers.sum(launcher => launcher.fountain.throws.size)
  claim wanted * theirs <= copies * throws <= wanted * theirs + theirs * (throws - 1)

  if launchers.size > 0 {
    shares_add_up(launchers[..launchers.size - 1], wanted, throws)
  }
}

// However the other throws are redrawn, a stream has the same launcher, and so the same copies.
pub proof fn other_throws_make_no_difference(
  fountain: Fountain,
  redrawn: Throws,
  index: Int,
  stream: Stream,
  seconds: Seconds,
  crowd: Crowd,
) {
  require redrawn.size == fountain.throws.size
  require streams_of(fountain.paths(), crowd).has(stream)
  require streams_of(Fountain { ..fountain, throws: redrawn }.paths(), crowd).has(stream)
  require every i in stream.members { redrawn[i] == fountain.throws[i] }

  claim if Launcher(fountain, index, stream, seconds, crowd) returns before {
    if Launcher(
      Fountain { ..fountain, throws: redrawn },
      index,
      stream,
      seconds,
      crowd,
    ) returns after {
      identical(before, after)
    }
  }
}

// However the other things are changed, as by switching one, a thing keeps all of its flights. With
// the cards swapped, this says that it gains none.
pub proof fn other_things_make_no_difference(card: Card, changed: Card, index: Size) {
  require index < card.fountains.size and index < changed.fountains.size
  require identical(changed.fountains[index], card.fountains[index])
  require changed.seconds == card.seconds and changed.crowd_line == card.crowd_line

  claim if show_of(card) returns before {
    if show_of(changed) returns after {
      every flight in before.flights {
        flight.look.fountain != index or any kept in after.flights { identical(kept, flight) }
      }
    }
  }

  if show_of(card) returns before {
    if show_of(changed) returns after {
      prove every flight in before.flights {
        if flight.look.fountain == index {
          any kept in after.flights { identical(kept, flight) }
        }
      } by {
        is_among_every_copy(
          flight,
          after.flights,
          card.fountains[index],
          card.seconds,
          before.crowd,
        )
      }
    }
  }
}

proof fn is_among_every_copy(
  flight: Flight,
  flights: [Flight],
  fountain: Fountain,
  seconds: Seconds,
  crowd: Crowd,
) {
  require is_copy_of(flight, fountain, seconds, crowd)
  require has_every_copy(flights, fountain, flight.look.fountain, seconds, crowd)

  claim any kept in flights { identical(kept, flight) }
}
