import ./gesture { Gesture }
import ./shapes { crowd_through }
import ./space { Spot, nearest_spot }

// A toss from x on the line y = 2400, which rises steadily to `height` and drifts by `drift`.
fn toss(x: Int, height: Int, drift: Int, beats: Size) -> Gesture {
  List.filled_by(beats + 1, i => Spot { x: x + drift * i / beats, y: 2400 - height * i / beats })
}

fn low_and_high() -> List<Throw> {
  [Throw(toss(1000, 600, 300, 30)), Throw(toss(3000, 1800, 900, 60))]
}

fn rounded(shares: [Share]) -> List<(Int, F64)> {
  shares.map(share => (share.throw, share.weight.round_to(3)))
}

test "nearer throws count for more, and only the three nearest count at all" {
  expect rounded(nearest_shares([2000.0, 2500.0, 1000.0, 2000.0]))
    == [(2, 0.667), (0, 0.167), (3, 0.167)]
}

test "throws that start together count equally" {
  expect rounded(nearest_shares([0.0, 0.0])) == [(0, 0.5), (1, 0.5)]
}

test "a copy that starts where a throw did has that throw's shape and timing" {
  shares = nearest_shares([2000.0, 0.0])
  expect nearest_spot(blended_move(low_and_high(), shares, 0.5)) == Spot { x: 450, y: -900 }
  expect blended_seconds(low_and_high(), shares).is_near(2.0, 0.001)
}

test "a copy halfway between two throws is halfway between them in shape and timing" {
  shares = nearest_shares([1000.0, 1000.0])
  expect nearest_spot(blended_move(low_and_high(), shares, 1.0)) == Spot { x: 600, y: -1200 }
  expect blended_seconds(low_and_high(), shares) == 1.5
}

test "a copy starts on the crowd's line, wherever that is" {
  crowd = crowd_through([(0, 2400), (3010, 2400), (4010, 1900)])
  start = blended_start(low_and_high(), nearest_shares([3010.0, 1010.0]), :crowd, 4010, crowd)
  expect nearest_spot(start) == Spot { x: 4010, y: 1900 }
}
