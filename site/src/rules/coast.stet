// A hand rarely draws a whole flight. This carries a path on from both ends until it's out of
// sight.
import ./card { Motion }
import ./crowd { Crowd }
import ./show { frames_a_second }
import ./source { Source }
import ./space { Point, nearest_spot, point }

// In each frame, a coasting copy's velocity goes this fraction of the way to the one it settles at.
const settling = 1.0 / 30.0

// Even the slowest copy has crossed the card well before this.
const longest_coast = 30 * frames_a_second

// `reach` is how far behind the crowd, or off the card, a copy has to be.
pub data Cover { crowd: Crowd, reach: Size }

fn Cover.hides(self, at: Point) -> Bool { @crowd.hides(nearest_spot(at), @reach) }

// `pace` scales the least speed at which a copy coasts.
pub fn completed(
  path: [Point],
  source: Source,
  motion: Motion,
  pace: F64,
  cover: Cover,
) -> List<Point> {
  require path.size >= 2

  // The path itself is kept, frame for frame.
  claim has_run(result, path)

  var whole = path.reversed()
  backward = velocity_of(whole, 6)
  arrival = source.way_back() * max(backward.length(), 12.0 * pace)
  coast(edit whole, backward, arrival, at => cover.hides(at))

  whole.reverse()
  departure = settled_velocity(path, motion, pace)

  // Whatever falls is brought back if it's thrown over the top, so it always has a way down.
  coast(edit whole, velocity_of(path, 3), departure, at => {
    cover.hides(at) and not (motion.falls() and at.y < 0.0)
  })

  whole
}

pub spec fn has_run(whole: [Point], part: [Point]) -> Bool {
  any from in 0..=whole.size - part.size {
    every i, at in part { identical(whole[from + i], at) }
  }
}

// The average velocity over a path's last frames.
fn velocity_of(path: [Point], frames: Size) -> Point {
  span = frames.clamp(1, path.size - 1)
  (path[path.size - 1] - path[path.size - 1 - span]) / F64(span)
}

fn settled_velocity(path: [Point], motion: Motion, pace: F64) -> Point {
  // A hand slows down as it lets go, so this looks further back.
  lately = velocity_of(path, path.size / 4)
  match motion {
    :tumble => point(0.0, max(lately.y, 28.0 * pace))
    :twirl => point(0.0, max(lately.y, 12.0 * pace))
    :float => point(0.0, min(lately.y, -12.0 * pace))
    :fly => (lately.normalize() else point(1.0, 0.0)) * max(lately.length(), 14.0 * pace)
  }
}

fn coast(edit path: List<Point>, initial: Point, settled: Point, is_done: fn(Point) -> Bool) {
  var at = path[path.size - 1], velocity = initial
  for _ in 0..longest_coast {
    if is_done(at) { return }
    velocity = velocity.mix(settled, settling)
    at += velocity
    path.push(at)
  }
}
