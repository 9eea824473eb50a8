import ./space { nearest_spot, point }

fn slowed_heights(heights: [Int]) -> List<Int> {
  slowed(heights.map(y => point(0.0, F64(y)))).map(at => nearest_spot(at).y)
}

test "a path that's slow enough is left as it is" {
  expect slowed_heights([0, 199, 199, 190, -9]) == [0, 199, 199, 190, -9]
}

test "only the part that's too fast is slowed, and the path still gets to its end" {
  expect slowed_heights([0, 10, 308, 408, 508]) == [0, 10, 209, 358, 458, 508]
}

test "a slowed path keeps its ends, and has no step for a track to split" (
  corners: List<(i8, i8)>,
) {
  path = [point(0.0, 0.0)][..] + corners.map(((x, y)) => point(F64(x), F64(y)) * 7.5)
  spots = slowed(path).map(nearest_spot)
  expect spots.first() == path.first().map(nearest_spot)
  expect spots.last() == path.last().map(nearest_spot)
  for i in 1..spots.size {
    expect (spots[i].x - spots[i - 1].x).abs() <= 200 and (spots[i].y - spots[i - 1].y).abs() <= 200
  }
}
