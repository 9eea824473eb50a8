// A gesture is a movement of the hand, with its timing. Throws and flutters are both gestures.
import ./space { Point, Spot, distance, is_near_card, nearest_spot }

pub const beats_a_second = 30
const fewest_beats = 10
pub const most_beats = 6 * beats_a_second

// Where the hand was at each beat, so the spots are far apart wherever it moved fast.
pub type Gesture = List<Spot> where 2 <= it.size <= most_beats + 1 and it.all(is_near_card)

// A position of the pointer, and its time in milliseconds.
pub data Sample { at: Point, time: F64 }

// A smaller movement than this is only the tremor of a hand at rest.
const tremor = 10.0

// A longer pause is cut to this, or a copy would hang in the air wherever the hand had hesitated.
const longest_pause = 120.0

// Two moves may have the same time. This parts them, and adds nothing that matters however many
// there are.
const shortest_gap = 0.001

// Returns none if the hand moved less than `shortest`, as it does for a click.
pub fn record(samples: [Sample], shortest: F64) -> Gesture? {
  moves = without_pauses(samples)
  if moves.size < 2 or length_of(moves.map(move => move.at)) < shortest { return none }

  duration = moves[moves.size - 1].time
  beats = (duration / 1000.0 * F64(beats_a_second)).round().to_int_clamped(fewest_beats, most_beats)
  points = List.filled_by(beats + 1, beat => position_at(moves, duration * F64(beat) / F64(beats)))
  Gesture.of(smoothed(points).map(nearest_spot))
}

// The times that this returns start at zero, and always increase.
fn without_pauses(samples: [Sample]) -> List<Sample> {
  var previous = samples.first() else return []
  var moves: List<Sample> = [Sample { at: previous.at, time: 0.0 }]
  for sample in samples {
    if distance(sample.at, previous.at) < tremor { continue }
    gap = (sample.time - previous.time).clamp(shortest_gap, longest_pause)
    moves.push(Sample { at: sample.at, time: moves[moves.size - 1].time + gap })
    previous = sample
  }

  moves
}

fn position_at(moves: [Sample], time: F64) -> Point {
  next = moves.partition_point(move => move.time < time).clamp(1, moves.size - 1)
  (from, to) = (moves[next - 1], moves[next])
  from.at.mix(to.at, (time - from.time) / (to.time - from.time))
}

fn smoothed(points: [Point]) -> List<Point> {
  List.filled_by(points.size, i => {
    if i == 0 or i == points.size - 1 { return points[i] }
    (points[i - 1] + points[i] * 2.0 + points[i + 1]) / 4.0
  })
}

pub fn length_of(points: [Point]) -> F64 {
  var length = 0.0
  for i in 1..points.size { length += distance(points[i - 1], points[i]) }

  length
}

pub fn seconds_of(gesture: Gesture) -> F64 { F64(gesture.size - 1) / F64(beats_a_second) }

// Where the hand was after this fraction of the gesture's time. A Catmull-Rom curve joins the
// beats, so a gesture stays smooth when it's slowed down.
pub fn point_along(gesture: Gesture, fraction: F64) -> Point {
  beat = fraction.clamp(0.0, 1.0) * F64(gesture.size - 1)
  i = beat.floor().to_int_clamped(0, gesture.size - 2)
  t = beat - F64(i)
  (from, to) = (gesture[i].to_point(), gesture[i + 1].to_point())
  step = to - from
  leaving = if i > 0 { (to - gesture[i - 1].to_point()) / 2.0 } else { step }
  arriving = if i + 2 < gesture.size { (gesture[i + 2].to_point() - from) / 2.0 } else { step }
  from + step * t + ((leaving - step) * (1.0 - t) - (arriving - step) * t) * (t * (1.0 - t))
}
