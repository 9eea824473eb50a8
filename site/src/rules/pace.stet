// A track would split each step that's too long in two, which makes a quick throw stutter. This
// slows such a path down evenly beforehand.
import ./space { Point }
import ./track { longest_stride }

// Rounding to whole units can add one.
const fastest = F64(longest_stride - 1)

// Follows the same line, and takes longer just where it went too fast.
pub fn slowed(path: [Point]) -> List<Point> {
  require path.size >= 1

  // `arrival` is when the slowed path gets to each point, in frames.
  var frames: List<Point> = [path[0]], arrival = 0.0
  for i in 1..path.size {
    step = path[i] - path[i - 1]
    duration = max(max(step.x.abs(), step.y.abs()) / fastest, 1.0)
    arrival += duration
    while F64(frames.size) <= arrival {
      frames.push(path[i] - step * ((arrival - F64(frames.size)) / duration))
    }
  }

  if F64(frames.size - 1) < arrival { frames.push(path[path.size - 1]) }
  frames
}
