import ./shapes { crowd_through, level_crowd }

test "the crowd follows its line, whichever way it was drawn" {
  crowd = crowd_through([(10, 2000), (2410, 2600), (4790, 2600)])
  expect crowd.top_at(1210) == 2300 and crowd.top_at(3000) == 2600
  expect crowd == crowd_through([(4790, 2600), (2410, 2600), (10, 2000)])
}

test "a line that nearly reaches a side is carried on to it" {
  crowd = crowd_through([(200, 2400), (4600, 2400)])
  expect (crowd.left, crowd.right) == (0, 4800)
  expect crowd.tops.all(top => top == 2400)
}

test "a short line makes a mound with nobody beside it" {
  crowd = crowd_through([(2000, 2400), (3000, 2400)])
  expect (crowd.left, crowd.right) == (2000, 3000)
  expect [1000, 1890, 2500, 3110, 4000].map(x => crowd.top_at(x)) == [3000, 2620, 2400, 2620, 3000]
}

test "where a line doubles back, its higher part counts" {
  expect crowd_through([(0, 2600), (4800, 2600), (4000, 2000), (1000, 2000)]).top_at(2000) == 2000
}

test "a thing is hidden only once all of it is behind the crowd or off the card" {
  crowd = level_crowd()
  (x, y, is_hidden) = each(
    (2000, 2500, true),
    (2000, 2499, false),
    (2000, -101, true),
    (2000, -100, false),
    (-101, 1000, true),
    (-100, 1000, false),
    (4900, 1000, true),
    (4899, 1000, false),
  )

  expect crowd.hides(Spot { x, y }, 100) == is_hidden
}

test "a thing that sticks out of the side of a mound isn't hidden" {
  crowd = crowd_through([(2000, 2400), (3000, 2400)])
  expect crowd.hides(Spot { x: 2500, y: 2500 }, 100)
  expect not crowd.hides(Spot { x: 2950, y: 2500 }, 100)
}

test "with no crowd, only the card's edges hide things" {
  expect not crowd_through([]).hides(Spot { x: 2000, y: 3099 }, 100)
  expect crowd_through([]).hides(Spot { x: 2000, y: 3100 }, 100)
}
