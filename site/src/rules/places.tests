import ./gesture { Gesture }
import ./shapes { crowd_through, hop, through }

test "copies launch all along the crowd or the top, but only near the throws at a side" {
  crowd = crowd_through([(900, 2400), (3500, 2400)])
  tosses = [1000, 3000].map(x => Throw(hop(x, x + 300)))
  glide: Gesture = through([(100, 700), (4000, 500)])
  expect launch_range(tosses, :crowd, crowd) == (900, 3500)
  expect launch_range(tosses, :top, crowd) == (0, 4800)
  expect launch_range([Throw(glide)], :left, crowd) == (380, 1020)
}
