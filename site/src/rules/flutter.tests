import ./shapes { dash }
import ./space { Spot, nearest_spot }

test "a lap comes back to where it began, at the same pace" {
  lap = lap_of(dash()).map(at => nearest_spot(at).x)
  expect lap == List.filled_by(40, i => 750 - 25 * (i - 20).abs())
}

test "a flutter eases in, and then repeats the scribble about the path" {
  var path = List.filled(120, point(1000.0, 1000.0))
  Flutter(dash()).apply(edit path, 10, 0.0)
  xs = path.map(at => nearest_spot(at).x)
  expect xs[..=10].all(x => x == 1000) and xs[11] >= 999
  expect [50, 60, 70, 90, 110].map(frame => xs[frame]) == [895, 1000, 1105, 895, 1105]
  expect Flutter(dash()).reach.is_near(105.0, 0.001)
}

test "a flutter that began in an early drop fades on the next climb" {
  heights = List.filled_by(120, frame => F64(1000 - 10 * (frame - 60).abs()))
  var path = heights.map(y => point(1000.0, y))
  Flutter(dash()).apply(edit path, 119, 0.0)
  expect path[24..=60].any(at => at.x > 1100.0) and path[84..].all(at => at.x == 1000.0)
}

test "with no scribble, a path is left alone" {
  var path = List.filled(50, point(7.0, 9.0))
  Flutter(none).apply(edit path, 0, 0.9)
  expect path.all(at => at == point(7.0, 9.0))
}
