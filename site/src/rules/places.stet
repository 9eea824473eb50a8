// Chooses where each copy starts. A place is a position along a source: an x for the crowd or the
// top, and a y for a side.
import ./card { Distance, Fountain }
import ./crowd { Crowd }
import ./source { Source }
import ./space { card_height, card_width }
import ./throw { Throw }

// Copies that come from a side spread up to this far above and below the throws drawn there.
const side_spread = 320

// Stepping by this fraction leaves no part of a range empty for long, and never falls into a rut.
const golden_step = 0.6180339887498949

pub fn place_of(throw: Throw, source: Source) -> Int {
  if source is :crowd | :top { throw.path[0].x } else { throw.path[0].y }
}

// The first and last places of a whole source.
fn ends_of(source: Source, crowd: Crowd) -> (Int, Int) {
  match source {
    :crowd => (crowd.left, crowd.right)
    :top => (0, card_width)
    :left | :right => (0, card_height)
  }
}

// The first and last places that a stream launches from, if it launches all along.
fn launch_range(throws: [Throw], source: Source, crowd: Crowd) -> (Int, Int) {
  require not throws.is_empty()

  // No copy is launched from beyond an end of its source, where it could miss the card.
  spec length = if source is :crowd | :top { card_width } else { card_height }
  claim 0 <= result.0 <= result.1 <= length

  // A side launches from the height of every throw that starts on it.
  claim if source is :left | :right {
    every throw in throws {
      if 0 <= throw.path[0].y <= card_height { result.0 <= throw.path[0].y <= result.1 }
    }
  }

  (low, high) = ends_of(source, crowd)
  if source is :crowd | :top { return (low, high) }

  places = throws.map(throw => place_of(throw, source))
  first = (places.min() else panic("there's a throw")) - side_spread
  last = (places.max() else panic("there's a throw")) + side_spread
  (first.clamp(low, high), last.clamp(low, high))
}

// A throw's stretch is the places that are near it. This gives the first and the last.
pub fn stretch_of(throw: Throw, distance: Distance, source: Source, crowd: Crowd) -> (Int, Int) {
  claim 0 <= result.0 <= result.1 <= card_width
  claim every place: Int {
    (result.0 <= place <= result.1) == is_in_stretch(place, throw, distance, source, crowd)
  }

  (low, high) = ends_of(source, crowd)
  start = place_of(throw, source).clamp(low, high)
  (max(start - distance, low), min(start + distance, high))
}

// The rule in README.md. A start that's beyond an end counts as at that end.
spec fn is_in_stretch(
  place: Int,
  throw: Throw,
  distance: Int,
  source: Source,
  crowd: Crowd,
) -> Bool {
  (start, low, high) = match source {
    :crowd => (throw.path[0].x, crowd.left, crowd.right)
    :top => (throw.path[0].x, 0, 4800)
    :left | :right => (throw.path[0].y, 0, 3000)
  }

  counted = if start < low { low } else if start > high { high } else { start }
  low <= place <= high and (place - counted).abs() <= distance
}

// The place of one of a stream's `copies`. The fountain has only that stream's throws. Near the
// throws, their stretches take turns, which shares the copies evenly and spreads each stretch's
// over the loop.
pub fn place_for(
  number: Size,
  fountain: Fountain,
  source: Source,
  crowd: Crowd,
  copies: Int,
  seed: Int,
) -> Int {
  require not fountain.throws.is_empty()

  claim is_place_for(result, number, fountain, source, crowd)

  throws = fountain.throws
  match fountain.launch {
    :all_along => place_in(launch_range(throws, source, crowd), number + seed)
    :near_throws => {
      (turn, round) = (number % throws.size, number / throws.size)
      stretch = stretch_of(throws[turn], fountain.distance, source, crowd)

      // Each has its own run of steps, so stretches that overlap don't launch from the same places.
      place_in(stretch, turn * copies.ceil_div(throws.size) + round + seed)
    }
  }
}

// Any run of steps is spread along the whole range.
fn place_in(range: (Int, Int), step: Int) -> Int {
  (first, last) = range
  first + (F64(last - first) * spread(step)).round().to_int_clamped(0, last - first)
}

// A fraction from 0 up to 1, for each step.
pub fn spread(step: Int) -> F64 { (F64(step) * golden_step).floor_mod(1.0) }

pub spec fn is_place_for(
  place: Int,
  number: Int,
  fountain: Fountain,
  source: Source,
  crowd: Crowd,
) -> Bool {
  require number >= 0 and not fountain.throws.is_empty()

  throw = fountain.throws[turn_of(number, fountain.throws.size)]
  0 <= place <= card_width
    and (fountain.launch != :near_throws
      or is_in_stretch(place, throw, fountain.distance, source, crowd))
}

// Which throw's stretch a copy is launched from.
spec fn turn_of(number: Int, throws: Int) -> Int {
  require throws >= 1

  number % throws
}

spec fn count_for(throw: Int, throws: Int, copies: Int) -> Int {
  require throws >= 1

  range_list(0, copies).count(number => turn_of(number, throws) == throw)
}

pub proof fn stretches_share_evenly(throws: Size, copies: Size, a: Size, b: Size) {
  require a < throws and b < throws

  claim (count_for(a, throws, copies) - count_for(b, throws, copies)).abs() <= 1

  // Each has a copy from every whole round, and at most one from the last.
  turns_add_up(a, throws, copies)
  turns_add_up(b, throws, copies)
}

proof fn turns_add_up(throw: Size, throws: Size, copies: Size) {
  require throw < throws

  claim count_for(throw, throws, copies)
    == copies / throws + if throw < copies % throws { 1 } else { 0 }

  if copies > 0 { turns_add_up(throw, throws, copies - 1) }
}
