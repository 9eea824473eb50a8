// Turns a scribble into a wiggle that can be repeated for as long as a flight lasts.
import ./gesture { Gesture, length_of, point_along, seconds_of }
import ./show { frames_a_second }
import ./space { Point, distance, point }

// The card's units for each of the pad's.
const flutter_scale = 0.42

// A scribble that would move a copy farther than this in a frame is scaled down. A copy has a
// speed limit, so it would otherwise slow the whole flight.
const longest_step = 150.0

// A flutter takes this many frames to grow to its full size, and as many to fade.
const easing_frames = 24

// One lap of the scribble on the pad, with a point for each frame. It glides from the scribble's
// end back to its start at the hand's usual pace, so the laps join up.
pub fn lap_of(scribble: Gesture) -> List<Point> {
  frames = (seconds_of(scribble) * F64(frames_a_second)).round().to_int_clamped(1, 1000)
  var lap = List.filled_by(frames + 1, i => point_along(scribble, F64(i) / F64(frames)))
  (start, end) = (lap[0], lap[frames])
  pace = max(length_of(lap) / F64(frames), 1.0)
  steps = (distance(end, start) / pace).round().to_int_clamped(0, frames)
  for step in 1..=steps { lap.push(end.mix(start, F64(step) / F64(steps))) }

  // The last point is the first one again.
  lap.truncate(lap.size - 1)
  lap
}

// `offsets` are from the flight's own path, and none is longer than `reach`.
pub type Flutter { offsets: List<Point>, pub readonly reach: F64 }

pub fn Flutter.new(scribble: Gesture?) -> Flutter {
  lap = if scribble is some(drawn) { lap_of(drawn) } else { [point(0.0, 0.0)] }
  var middle = point(0.0, 0.0)
  for at in lap { middle += at / F64(lap.size) }

  var fastest = 1.0
  for i, at in lap {
    fastest = max(fastest, distance(at, lap[(i + 1) % lap.size]))
  }

  scale = min(flutter_scale, longest_step / fastest)
  offsets = lap.map(at => (at - middle) * scale)
  reach = offsets.map(offset => offset.length()).max() else panic("a lap has a point")
  Flutter { offsets, reach }
}

// Adds the flutter to a path from the frame `from` on, and wherever it's coming down before then.
// `phase` is the fraction of a lap at which this copy begins, so that they aren't all in step.
pub fn Flutter.apply(self, edit path: [Point], from: Size, phase: F64) {
  first = (phase * F64(@offsets.size)).floor().to_int_clamped(0, @offsets.size)
  var growth = 0, last_y = path[0].y
  for frame in 1..path.size {
    is_fluttering = frame > from or path[frame].y > last_y
    last_y = path[frame].y
    growth = if is_fluttering { min(growth + 1, easing_frames) } else { max(growth - 1, 0) }
    grown = F64(growth) / F64(easing_frames)
    eased = grown * grown * (3.0 - 2.0 * grown)
    path[frame] += @offsets[(first + frame - from).floor_mod(@offsets.size)] * eased
  }
}
