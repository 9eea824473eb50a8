import test_tabs { BrowserTab }
import ../helpers { open_card }
import ../rules/card { Card, Fountain }
import ../rules/gesture { Gesture }
import ../rules/space { Spot }

with test_tabs

// Opens a card with a one-second throw from the crowd for each of these drifts.
fn open_with(drifts: [Int]) -> BrowserTab {
  throws: List<Gesture> = drifts.map(drift => {
    List.filled_by(31, i => Spot { x: 2400 + drift * i / 30, y: 2400 - 6 * i * (30 - i) })
  })

  crowd_line = [Spot { x: 0, y: 2400 }, Spot { x: 4800, y: 2400 }]
  open_card(Card { crowd_line, fountains: [Fountain { name: "Caps", throws }] })
}

test "a stream's second throw isn't left on a line by itself" {
  tab = open_with([0, 0])
  tab.resize(1280, 800)
  expect tab.bounding_box("Remove throw 1").y == tab.bounding_box("Remove throw 2").y
}
