import ./shapes { hop, members, names, through }

test "throws that head the same way are one stream" {
  expect members([hop(500, 1500), hop(2000, 2400), hop(3000, 4500)]) == [[0, 1, 2]]
  expect members([]).is_empty()
}

test "leftward and rightward throws are separate streams, in whatever order they come" {
  throws = [hop(500, 1500), hop(4000, 3000), hop(2000, 2600), hop(2000, 1000)]
  expect members(throws) == [[0, 2], [1, 3]]
  expect names(throws) == ["Rightward from the crowd", "Leftward from the crowd"]
}

test "a throw straight up doesn't join a left one to a right one" {
  up = through([(2400, 2400), (2400, 400)])
  up_left = through([(2400, 2400), (2000, 400)])
  up_right = through([(2400, 2400), (2800, 400)])
  expect members([up, up_left, up_right]) == [[0, 1], [2]]
}

test "tosses straight up and back are one stream, wherever near their starts they land" {
  throws: List<Gesture> = [
    through([(1000, 2400), (1020, 900), (1040, 2430)]),
    through([(2400, 2400), (2385, 880), (2370, 2420)]),
    through([(3800, 2400), (3805, 930), (3810, 2340)]),
  ]

  expect members(throws) == [[0, 1, 2]] and names(throws) == ["There and back from the crowd"]
}

test "an arc that's dragged into the crowd shares a stream with one that's let go early" {
  throws: List<Gesture> = [
    through([(1000, 2300), (1250, 1100), (1500, 2700)]),
    through([(3000, 2400), (3300, 1200), (3500, 1500)]),
  ]

  expect members(throws) == [[0, 1]] and names(throws) == ["Rightward from the crowd"]
}

test "swoops to opposite sides are separate streams, though both come back" {
  throws: List<Gesture> = [
    through([(2000, 2400), (800, 1700), (2000, 2400)]),
    through([(2800, 2400), (4000, 1700), (2800, 2400)]),
  ]

  expect members(throws) == [[0], [1]]
  expect names(throws) == ["Leftward from the crowd", "Rightward from the crowd"]
}

test "a throw has a side once it gets 300 from its start, even if it comes back" {
  (reach, expected) = each((299, 1), (300, 2))
  side = each(-1, 1)
  toss = through([(3000, 2400), (3000 - side * reach, 900), (3000, 2400)])
  expect members([hop(1000, 1000 + side * 800), toss]).size == expected
}

test "a climb and a dive oppose only if they're more than a right angle apart" {
  (high_end, low_end, expected) = each(
    ((500, 200), (500, 2300), 2),
    ((4800, 1100), (4800, 1900), 1),
    ((500, 1000), (500, 2000), 1),
    ((500, 1000), (500, 2001), 2),
    ((200, 1200), (200, 1800), 2),
    ((200, 1201), (200, 1800), 1),
    ((200, 1200), (200, 1799), 1),
  )

  expect members([through([(0, 1500), high_end]), through([(0, 1500), low_end])]).size == expected
}

test "a throw that has climbed doesn't dive, however low it ends" {
  climb = through([(0, 1500), (500, 200)])
  expect members([climb, through([(0, 1500), (250, 1200), (500, 2300)])]) == [[0, 1]]
  expect members([climb, through([(0, 1500), (250, 1201), (500, 2300)])]) == [[0], [1]]
}

test "throws that come from different places are separate streams" {
  expect members([hop(500, 1500), through([(100, 900), (4000, 900)])]) == [[0], [1]]
}

type Across = Int where 0 <= it <= 4800
type Down = Int where 0 <= it <= 3000

test "each throw is in one stream, with none that opposes it" (
  ends: List<((Across, Down), (Across, Down))>,
) {
  throws: List<Gesture> = ends.map(((from, to)) => through([(from.0, from.1), (to.0, to.1)]))
  streams = members(throws)
  expect streams.flat_map(stream => stream).sorted() == List.filled_by(throws.size, i => i)
  for stream in streams {
    moves = stream.map(i => throws[i][1].to_point() - throws[i][0].to_point())
    for a in moves {
      for b in moves {
        expect not (a.x <= -300.0 and b.x >= 300.0)
        expect not (a.y <= -300.0 and b.y >= 300.0 and a.dot(b) < 0.0)
      }
    }
  }
}
