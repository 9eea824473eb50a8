import ./shapes { crowd_through, level_crowd, through }

fn is_hidden_by(crowd: Crowd, corners: [(Int, Int)]) -> Bool { is_hidden(through(corners), crowd) }

test "a step that passes over a dip shows, though both its ends are behind the crowd" {
  dip = crowd_through([(0, 2400), (1990, 2400), (2010, 2700), (2030, 2400), (4800, 2400)])
  expect not is_hidden_by(dip, [(1000, 2699), (3000, 2699)])
  expect is_hidden_by(dip, [(1000, 2700), (3000, 2700)])
}

test "a step that cuts a corner of the sky shows, however little it cuts" {
  expect not is_hidden_by(level_crowd(), [(-600, 1000), (5400, 1000)])
  expect not is_hidden_by(level_crowd(), [(4700, 2500), (4900, 2299)])
  expect is_hidden_by(level_crowd(), [(4700, 2500), (4900, 2300)])
  expect not is_hidden_by(level_crowd(), [(-100, 100), (200, -200)])
  expect is_hidden_by(level_crowd(), [(-100, 100), (200, -201)])
}

test "a throw that stays off the card is hidden, with or without a crowd" {
  round = [(-1, -1), (4800, -1), (4800, 3000), (-1, 3000), (-1, -1)]
  expect is_hidden_by(level_crowd(), round) and is_hidden_by(crowd_through([]), round)
}
