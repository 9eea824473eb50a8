// These read the canvas on both sides of the loop's end, to check that nobody could spot it.
import test_tabs { TestColor, wait }
import ../helpers { open_card }
import ../rules/card { Fountain }
import ../rules/drawing { Stroke }
import ../rules/launch { show_of }
import ../rules/link
import ../rules/pose { pose_at }
import ../rules/shapes { through }
import ../rules/space { nearest_spot, point }
import ../rules/stock { sample_card }
import ./probes { Canvas, canvas_in, difference, is_green, middle_of_green, rising_discs }

with test_tabs

// It reads every second pixel, which is 12 units.
fn Canvas.height_of_disc(self) -> Int {
  middle_of_green(List.filled_by(@height / 2, y => @pixel(@width / 2, 2 * y)))
}

test "a painted copy keeps its pace from the last frames into the first" {
  set_time_limit(120s)
  canvas = canvas_in(open_card(rising_discs()))
  canvas.go_to(117)

  // It's launched at frame 97 from 3060, where the sides of the crowd's mound hide it.
  for y in [1860, 1800, 1740, 1680, 1620, 1560] {
    expect (canvas.height_of_disc() - y).abs() <= 12
    canvas.step()
  }
}

test "a painted copy keeps turning from the last frames into the first" {
  set_time_limit(120s)
  var card = rising_discs()
  card.fountains[0].motion = :tumble
  card.fountains[0].drawing = [
    Stroke { ink: :green, nib: :brush, outline: through([(0, 500), (1000, 500)]) },
  ]
  flight = copy show_of(card).flights[1]
  expect flight.launch == 97
  canvas = canvas_in(open_card(card))
  canvas.go_to(118)
  var angles = List<F64>()
  for age in 21..25 {
    angle = pose_at(flight.look, flight.track.spots, age).angle
    for (turn, is_inked) in [(-0.25, false), (0.0, true), (0.25, false)] {
      tip = flight.track.spots[age].to_point()
        + point((angle + turn).cos(), (angle + turn).sin()) * 170.0
      expect is_green(canvas.color(nearest_spot(tip))) == is_inked
    }

    angles.push(angle)
    canvas.step()
  }

  // It's spinning fast enough for a pause to show.
  expect (angles[3] - angles[0]).abs() > 0.25
}

// Every second pixel of the rows at these heights.
fn Canvas.rows(self, heights: [Int]) -> List<TestColor> {
  heights.flat_map(y => List.filled_by(@width / 2, x => @pixel(2 * x, y * @height / 3000)))
}

test "the picture changes about as much across the seam as in the steps beside it" {
  set_time_limit(120s)

  // The caps and confetti are looked at apart from the crowd's arms, whose moves are far smaller.
  has_flights = each(true, false)
  heights: List<Int> = if has_flights { [1100, 1450, 1800] } else { [2220, 2280, 2340, 2400] }
  var card = sample_card()
  if not has_flights { card.fountains = [Fountain { name: "Nothing" }] }
  canvas = canvas_in(open_card(card))
  canvas.go_to(298)
  var pictures = List<List<TestColor>>()
  for _ in 0..4 {
    pictures.push(canvas.rows(heights))
    canvas.step()
  }

  [before, seam, after] = List.filled_by(3, i => difference(pictures[i], pictures[i + 1]))
    else panic("there are three steps")
  usual = (before + after) / 2
  expect usual / 2 < seam < usual * 3 / 2

  // Even one skipped frame would have been too much.
  expect difference(pictures[0], pictures[2]) > usual * 3 / 2
}

test "playing runs on through the seam, a frame at a time" {
  tab = open_card(rising_discs())
  tab.type("Frame", "116")
  tab.set_frame_rate(60)
  tab.click("Play")
  var frames = List<Text>()
  for _ in 0..30 {
    frame = tab.value("Frame")
    if frames.last() != frame { frames.push(frame) }
    wait(8ms)
  }

  expect frames[..8] == ["116", "117", "118", "119", "0", "1", "2", "3"]
}

test "the card in a link is painted as it is in the editor" {
  tab = open_card()
  tab.visit("/#{link.fragment_for(rising_discs())}")
  expect (canvas_in(tab).height_of_disc() - 1680).abs() <= 12
}
