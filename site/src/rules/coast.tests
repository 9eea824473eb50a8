import ./shapes { level_crowd }
import ./space { Spot }

// A steady drag of half a second, completed over a level crowd for a copy whose reach is 100.
fn completed_drag(from: Point, to: Point, source: Source, motion: Motion) -> List<Spot> {
  path = List.filled_by(31, i => from.mix(to, F64(i) / 30.0))
  completed(path, source, motion, 1.0, Cover { crowd: level_crowd(), reach: 100 }).map(nearest_spot)
}

test "a cap that's let go in midair rises from the crowd, and falls back into it" {
  path = completed_drag(point(1000.0, 2400.0), point(1300.0, 1200.0), :crowd, :tumble)
  expect 2500 <= path[0].y < 2550 and 2500 <= path[path.size - 1].y < 2530
  expect path.any(spot => spot.y < 1000) and path[path.size - 1].x > 1300
}

test "a cap that's thrown over the top comes down again, but a balloon doesn't" {
  (from, to) = (point(1000.0, 2400.0), point(1000.0, -300.0))
  expect completed_drag(from, to, :crowd, :tumble).last() is some(cap) and cap.y >= 2500
  expect completed_drag(from, to, :crowd, :float).last() == Spot { x: 1000, y: -300 }
}

test "a bird that's drawn in the middle of the sky crosses all of it" {
  path = completed_drag(point(2000.0, 900.0), point(2600.0, 900.0), :left, :fly)
  expect path == List.filled_by(252, i => Spot { x: 20 * i - 120, y: 900 })
}
