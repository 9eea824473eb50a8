import ./shapes { hop, members, names, through }

test "a throw that swings both ways goes by its farther swing, or in a tie by its first" {
  (first, second, name) = each(
    (-500, 501, "Rightward from the crowd"),
    (500, -501, "Leftward from the crowd"),
    (-500, 500, "Leftward from the crowd"),
    (500, -500, "Rightward from the crowd"),
  )

  throw = through([(2400, 2400), (2400 + first, 900), (2400 + second, 900), (2400, 2400)])
  expect names([throw]) == [name]
}

test "a stream is named for its side, even if its first or last throw has none" {
  throws = [hop(1000, 1040), hop(3500, 4300), hop(2400, 1600)]
  expect members(throws) == [[0, 1], [2]]
  expect names(throws) == ["Rightward from the crowd", "Leftward from the crowd"]
  expect names([hop(1000, 1040), hop(2400, 1600), hop(3000, 3040)]) == ["Leftward from the crowd"]
}

test "a stream with no side is named for where its first throw ends" {
  (up, down) = (through([(2400, 2400), (2400, 400)]), through([(2400, 0), (2400, 2000)]))
  expect names([up, hop(1000, 1040), down]) == ["Upward from the crowd", "Downward from above"]
  expect names([hop(1000, 1040), up]) == ["There and back from the crowd"]
}

test "a toss that climbs isn't called Downward, and nor is a stream that it joins" {
  toss = through([(2400, 2400), (2400, 900), (2400, 2800)])
  drop = through([(2000, 2100), (2000, 2950)])
  expect names([toss]) == ["There and back from the crowd"]
  expect names([drop]) == ["Downward from the crowd"]
  expect names([drop, toss]) == ["There and back from the crowd"]
}
