import ./space { point }

// A drag to the right, given as each x and its time.
fn drag(moves: [(F64, F64)]) -> Gesture? {
  record(moves.map(((x, time)) => Sample { at: point(x, 500.0), time }), 200.0)
}

fn steady_drag(steps: Size, step: F64, gap: F64) -> Gesture {
  drag(List.filled_by(steps + 1, i => (F64(i) * step, F64(i) * gap))) else panic("it's too short")
}

test "a gesture takes as long as the hand did" {
  gesture = steady_drag(20, 150.0, 50.0)
  expect seconds_of(gesture) == 1.0
  expect gesture.map(spot => spot.x) == List.filled_by(31, beat => beat * 100)
}

test "a fast gesture takes as long however often the mouse reports" {
  reports = each(30, 250, 500, 4000)
  expect seconds_of(steady_drag(reports, 5400.0 / F64(reports), 400.0 / F64(reports))) == 0.4
}

test "a gesture keeps the hand's changes of pace" {
  slow_then_fast =
    List.filled_by(11, i => (F64(if i <= 5 { i * 20 } else { i * 200 - 900 }), F64(i * 100)))
  gesture = drag(slow_then_fast) else panic("it's too short")
  expect point_along(gesture, 0.25).x.is_near(50.0, 1.0)
  expect point_along(gesture, 0.75).x.is_near(600.0, 1.0)
}

test "resting before and after a throw doesn't count" {
  moves = [
    (0.0, 0.0), (2.0, 3000.0), (300.0, 3100.0), (600.0, 3200.0), (900.0, 3300.0), (1200.0, 3380.0),
  ]
  gesture = drag(moves[..] + [(1203.0, 9000.0)]) else panic("it's too short")
  expect seconds_of(gesture) == 0.4
}

test "a flick is slowed, and a very long drag is hurried" {
  expect steady_drag(4, 500.0, 0.0).size == 11
  expect seconds_of(steady_drag(300, 12.0, 100.0)) == 6.0
}

test "a click or a slip isn't a gesture" {
  expect drag([]) is none and drag([(50.0, 0.0)]) is none
  expect drag([(50.0, 0.0), (249.0, 100.0)]) is none
  expect drag([(50.0, 0.0), (250.0, 100.0)]) is not none
}

test "the curve passes through each beat" {
  gesture: Gesture = [Spot { x: 0, y: 0 }, Spot { x: 100, y: 300 }, Spot { x: 400, y: 0 }]
  expect [0.0, 0.5, 1.0].map(part => nearest_spot(point_along(gesture, part))) == gesture
  expect point_along(gesture, 0.25) == point(37.5, 187.5)
}
