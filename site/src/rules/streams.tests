import ./space { Spot }

fn level_crowd() -> Crowd {
  Crowd.along([Spot { x: 0, y: 2400 }, Spot { x: 4800, y: 2400 }])
}

fn through(corners: [(Int, Int)]) -> Gesture { corners.map(((x, y)) => Spot { x, y }) }

fn arc(from: Int, to: Int) -> Gesture {
  through([(from, 2400), ((from + to) / 2, 800), (to, 2400)])
}

fn members(throws: [Gesture]) -> List<List<Int>> {
  streams_of(throws, level_crowd()).map(stream => stream.members)
}

test "throws that head the same way are one stream" {
  expect members([arc(500, 1500), arc(2000, 2400), arc(3000, 4500)]) == [[0, 1, 2]]
  expect members([]).is_empty()
}

test "leftward and rightward throws are separate streams, in whatever order they come" {
  throws = [arc(500, 1500), arc(4000, 3000), arc(2000, 2600), arc(2000, 1000)]
  expect members(throws) == [[0, 2], [1, 3]]
  expect streams_of(throws, level_crowd()).map(stream => stream.course.description())
    == ["Rightward from the crowd", "Leftward from the crowd"]
}

test "a throw straight up doesn't join a left one to a right one" {
  up = through([(2400, 2400), (2400, 400)])
  up_left = through([(2400, 2400), (2000, 400)])
  up_right = through([(2400, 2400), (2800, 400)])
  expect members([up, up_left, up_right]) == [[0, 1], [2]]
}

test "throws that come from different places are separate streams" {
  expect members([arc(500, 1500), through([(100, 900), (4000, 900)])]) == [[0], [1]]
}

test "a throw that starts in midair is traced back to where it came from" {
  (from, to, source) = each(
    ((2000, 2100), (4000, 2100), Source.crowd),
    ((2000, 1500), (2200, 500), Source.crowd),
    ((2000, 500), (2200, 2000), Source.top),
    ((600, 1000), (3000, 700), Source.left),
    ((4000, 1000), (1000, 1300), Source.right),
  )

  expect course_of(through([from, to]), level_crowd()).source == source
}

type Across = Int where 0 <= it <= 4800
type Down = Int where 0 <= it <= 3000

test "each throw is in one stream, with none that opposes it" (
  ends: List<((Across, Down), (Across, Down))>,
) {
  throws = ends.map(((from, to)) => through([(from.0, from.1), (to.0, to.1)]))
  streams = members(throws)
  expect streams.flat_map(stream => stream).sorted() == List.filled_by(throws.size, i => i)
  for stream in streams {
    moves = stream.map(i => throws[i][1].to_point() - throws[i][0].to_point())
    expect moves.all(a => moves.all(b => a.dot(b) >= 0.0))
  }
}
