import ./shapes { level_crowd }

// The heights along the track of a copy that's sent straight up and down through these heights.
fn heights_along(heights: [Int]) -> List<Int> {
  Track.along(heights.map(y => Spot { x: 1000, y }), 100, level_crowd()).spots.map(spot => spot.y)
}

test "a route that's already safe is left as it is" {
  expect heights_along([2500, 2350, 2300, 2300, 2400, 2550]) == [2500, 2350, 2300, 2300, 2400, 2550]
}

test "a route that begins in sight rises from behind the crowd" {
  expect heights_along([2450, 2500]) == [2522, 2450, 2500]
}

test "a route that ends in sight drops behind the crowd" {
  expect heights_along([2500, 2440]) == [2500, 2440, 2464, 2488, 2512]
}

test "a jump is spread over several frames" {
  expect heights_along([2500, 2000, 2500]) == [2500, 2300, 2100, 2000, 2200, 2400, 2500]
}
