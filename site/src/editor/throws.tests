import test_tabs { BoundingBox, BrowserTab, css }
import ../helpers { open_card }
import ../rules/card { Card, Fountain }
import ../rules/gesture { Gesture }
import ../rules/space { Spot }

with test_tabs

// Opens a card with a one-second throw from the crowd for each of these drifts.
fn open_with(drifts: [Int]) -> BrowserTab {
  throws: List<Gesture> = drifts.map(drift => {
    List.filled_by(31, i => Spot { x: 2400 + drift * i / 30, y: 2400 - 6 * i * (30 - i) })
  })

  crowd_line = [Spot { x: 0, y: 2400 }, Spot { x: 4800, y: 2400 }]
  open_card(Card { crowd_line, fountains: [Fountain { name: "Caps", throws }] })
}

test "a stream's second throw isn't left on a line by itself" {
  tab = open_with([0, 0])
  tab.resize(1280, 800)
  expect tab.bounding_box("Remove throw 1").y == tab.bounding_box("Remove throw 2").y
}

fn right_of(box: BoundingBox) -> F64 { box.x + box.width }
fn bottom_of(box: BoundingBox) -> F64 { box.y + box.height }

test "a stream's throws stay with its name, however many there are and however wide the window" {
  set_time_limit(120s)
  tosses = each(1..=8)
  tab = open_with(List.filled_by(8, i => if i < tosses { 800 } else { -800 }))
  for width in [320, 360, 820, 1024, 1280, 1920] {
    tab.resize(width, 800)
    expect not tab.overflows_horizontally(css(".streams"))
    names = tab.bounding_boxes(css(".streams .course"))
    expect names.size == if tosses == 8 { 1 } else { 2 }
    for number, name in names {
      throws = tab.bounding_boxes(css(".streams .stream-{number} .throw"))
      expect throws.size == if number == 0 { tosses } else { 8 - tosses }

      // They're all beside the name, or else all in a block that starts right under it.
      are_beside = throws.all(throw => throw.x >= right_of(name) and throw.y < bottom_of(name))
      are_under = throws.all(throw => throw.y >= bottom_of(name))
        and throws[0].x == name.x
        and throws[0].y - bottom_of(name) <= 6.0
      expect are_beside or are_under

      // The next stream's name is clearly farther off than their own.
      if names.get(number + 1) is some(next) {
        expect throws.all(throw => next.y - bottom_of(throw) >= 12.0)
      }
    }
  }
}
