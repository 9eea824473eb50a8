import ./shapes { drawn, level_crowd, names, through }

test "a throw that starts in midair is traced back to where it came from" {
  (from, to, source) = each(
    ((2000, 2100), (4000, 2100), Source.crowd),
    ((2000, 1500), (2200, 500), Source.crowd),
    ((2000, 500), (2200, 2000), Source.top),
    ((600, 1000), (3000, 700), Source.left),
    ((4000, 1000), (1000, 1300), Source.right),
  )

  expect source_of(through([from, to]), level_crowd()) == source
}

test "a backswing doesn't change where a throw comes from" {
  (corners, name) = each(
    ([(200, 1200, 0), (150, 1200, 200), (4700, 1000, 800)], "Rightward from the left"),
    ([(600, 1200, 0), (300, 1200, 300), (4700, 1000, 900)], "Rightward from the left"),
    ([(4600, 1200, 0), (4650, 1200, 200), (100, 1000, 800)], "Leftward from the right"),
    ([(2400, 150, 0), (2400, 80, 300), (2400, 2300, 1000)], "Downward from above"),
    ([(2400, 1900, 0), (2400, 1980, 300), (2600, 400, 1000)], "Upward from the crowd"),
  )

  expect names([drawn(corners)]) == [name]
}

test "a heading is to the first spot that's 400 away, or else to the first of the farthest" {
  (second, third, source) = each(
    ((2000, 1000), (4000, 1000), Source.right),
    ((2001, 1000), (4000, 1000), Source.left),
    ((2160, 1320), (4000, 1000), Source.top),
    ((2161, 1320), (4000, 1000), Source.left),
    ((2100, 1000), (2700, 1000), Source.right),
    ((2101, 1000), (2700, 1000), Source.left),
    ((2400, 1000), (2400, 1000), Source.crowd),
  )

  expect source_of(through([(2400, 1000), second, third]), level_crowd()) == source
}

test "a throw from within 200 of a side comes from there if it heads inward, however low it is" {
  (from, to, is_from_side) = each(
    ((0, 2100), (4800, 1200), true),
    ((200, 2100), (4800, 1200), true),
    ((201, 2100), (4800, 1200), false),
    ((100, 2400), (2100, 1500), true),
    ((100, 2400), (2100, 1300), false),
    ((0, 2600), (4800, 2600), true),
    ((-600, 2400), (1400, 1500), true),
  )

  rightward = drawn([(from.0, from.1, 0), (to.0, to.1, 1000)])
  leftward: Gesture = rightward.map(spot => Spot { ..spot, x: 4800 - spot.x })
  expect names([rightward, leftward])
    == if is_from_side {
      ["Rightward from the left", "Leftward from the right"]
    } else {
      ["Rightward from the crowd", "Leftward from the crowd"]
    }
}
