// Turns a card into its show, by planning the flight of every copy in one loop.
import random { Rng }
import ./blend
import ./card { Card, Fountain, Seconds }
import ./coast { Cover }
import ./crowd { Crowd }
import ./drawing { party_colors }
import ./flutter { Flutter }
import ./pose { Look }
import ./show { Flight, Show, frames_a_second }
import ./space { Point, nearest_spot }
import ./streams { Source, Stream, oppose, streams_of }
import ./track { Track, has_hidden_ends }

// Stepping by this fraction leaves no part of a range empty for long, and never falls into a rut.
const golden_step = 0.6180339887498949

// At full variety, each throw may seem up to this much farther from a copy than it is. That lets
// copies differ even if all the throws were drawn from one place.
const widest_doubt = 1500.0

pub fn show_of(card: Card) -> Show {
  claim result.length == card.seconds * frames_a_second

  var show = Show(Crowd.along(card.crowd_line), card.seconds * frames_a_second)
  for index, fountain in reverse card.fountains {
    if fountain.drawing.is_empty() { continue }
    for launcher in launchers_of(fountain, index, card.seconds, show.crowd) {
      for number in 0..launcher.copies {
        show.add(launcher.flight(number, show.length, show.crowd))
      }
    }
  }

  show
}

// One stream of a fountain, ready to launch. Its `fountain` has only that stream's throws, so no
// others can get into a blend. `seed` makes its chances the same every time.
type Launcher {
  fountain: Fountain,
  fountain_index: Int,
  source: Source,
  flutter: Flutter,
  cover: Cover,
  copies: Int,
  seed: Int,
}
  claim not @fountain.throws.is_empty() and @copies >= 1
  claim every a in @fountain.throws {
    every b in @fountain.throws { not oppose(a, b) }
  }

// The streams share the fountain's copies by how many throws each has, rounded up.
fn launchers_of(fountain: Fountain, index: Int, seconds: Seconds, crowd: Crowd) -> List<Launcher> {
  spec streams = streams_of(fountain.throws, crowd)
  claim result.size == streams.size
  claim every number, launcher in result { has_just(launcher, streams[number], fountain) }
  claim every launcher in result {
    launcher.fountain_index == index and launcher.cover.crowd == crowd
  }

  claim every launcher in result {
    (launcher.copies - 1) * fountain.throws.size
      < fountain.rate * seconds * launcher.fountain.throws.size
      <= launcher.copies * fountain.throws.size
  }

  flutter = Flutter(fountain.flutter)
  cover = Cover { crowd, reach: fountain.reach + flutter.reach.to_int_clamped(0, 1000) + 1 }
  streams_of(fountain.throws, crowd).map(stream => Launcher {
    fountain: Fountain {
      ..fountain,
      throws: stream.members.map(member => fountain.throws[member]),
    },
    fountain_index: index,
    source: stream.course.source,
    flutter,
    cover,
    copies: (fountain.rate * seconds * stream.members.size).ceil_div(fountain.throws.size),
    seed: 1 + index * 100 + stream.members[0],
  })
}

// It has all of the stream's throws and no others, with the fountain's own drawing and settings.
spec fn has_just(launcher: Launcher, stream: Stream, fountain: Fountain) -> Bool {
  launcher.source == stream.course.source
    and Fountain { ..launcher.fountain, throws: fountain.throws } == fountain
    and launcher.fountain.throws.size == stream.members.size
    and every i, member in stream.members {
      0 <= member < fountain.throws.size and launcher.fountain.throws[i] == fountain.throws[member]
    }
}

fn Launcher.flight(self, number: Int, loop_length: Size, crowd: Crowd) -> Flight {
  claim has_hidden_ends(result.track, crowd)

  var rng = random.stream(@seed, number)
  var path = @path(number, edit rng)
  look = @look(path, edit rng)
  @flutter.apply(edit path, if look.motion.falls() { look.apex } else { 0 }, look.phase)

  shrinking = 1.0 - 0.45 * @variety() * rng.float()
  reach = (F64(@fountain.reach) * shrinking).round().to_int_clamped(1, @fountain.reach)
  moment = (F64(number) + spread(@seed)) / F64(@copies)
  launch = (moment * F64(loop_length)).floor().to_int_clamped(0, loop_length)
  Flight { launch, track: Track.along(path.map(nearest_spot), reach, crowd), look }
}

fn spread(number: Int) -> F64 { (F64(number) * golden_step).floor_mod(1.0) }

fn Launcher.variety(self) -> F64 { F64(@fountain.variety) / 100.0 }

// A factor that's within `most` of 1 at full variety, and is just 1 with none.
fn Launcher.wobble(self, most: F64, edit rng: Rng) -> F64 {
  1.0 + most * @variety() * (2.0 * rng.float() - 1.0)
}

// Where a copy would be in each frame, if it didn't flutter.
fn Launcher.path(self, number: Int, edit rng: Rng) -> List<Point> {
  throws = @fountain.throws
  (first, last) = blend.launch_range(throws, @source, @cover.crowd)
  place = first + (F64(last - first) * spread(number + @seed)).round().to_int_clamped()
  var distances = List<F64>()
  for throw in throws {
    doubt = widest_doubt * @variety() * rng.float()
    distances.push(F64((blend.place_of(throw, @source) - place).abs()) + doubt)
  }

  shares = blend.nearest_shares(distances)
  start = blend.blended_start(throws, shares, @source, place, @cover.crowd)
  stretch = @wobble(0.25, edit rng)
  pace = F64(@fountain.speed) / 100.0 * @wobble(0.2, edit rng)
  seconds = blend.blended_seconds(throws, shares) / pace
  frames = (seconds * F64(frames_a_second)).round().to_int_clamped(1, 10_000)
  thrown = List.filled_by(frames + 1, frame => {
    start + blend.blended_move(throws, shares, F64(frame) / F64(frames)) * stretch
  })

  coast.completed(thrown, @source, @fountain.motion, pace, @cover)
}

fn Launcher.look(self, path: [Point], edit rng: Rng) -> Look {
  var apex: Size = 0
  for frame, at in path {
    if at.y < path[apex].y { apex = frame }
  }

  direction = if path[apex].x < path[0].x { -1 } else { 1 }
  Look {
    fountain: @fountain_index,
    motion: @fountain.motion,
    tint: rng.below(party_colors.size),
    apex,
    turns: direction * rng.between(1, 2),
    phase: rng.float(),
  }
}
