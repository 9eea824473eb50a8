import test_tabs
import ../helpers { open_card }
import ../rules/space { Spot }
import ../rules/stock { blank_card }
import ./probes { canvas_in }

with test_tabs

test "a greeting that's too wide is made smaller, so that all of it is clear of the card's sides" {
  set_time_limit(120s)
  plain = canvas_in(open_card(blank_card()))
  worded = canvas_in(open_card(Card { ..blank_card(), greeting: "W".repeat(60) }, browser: "other"))

  // Letters of any size stand on y = 580.
  inked = List.filled_by(800, i => 6 * i).filter(x => {
    [530, 550, 570].any(y => worded.color(Spot { x, y }) != plain.color(Spot { x, y }))
  })

  expect inked.min() is some(left) and 300 <= left < 500
  expect inked.max() is some(right) and 4300 < right <= 4500
}
