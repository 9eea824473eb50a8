import test_tabs { BoundingBox, BrowserTab, css, role }
import ../helpers { drag, level, marked, open_card, open_over, saved_card, through }
import ../rules/gesture { Gesture }
import ../rules/link
import ../rules/space { Spot }

with test_tabs

// Opens a card with a one-second throw from the crowd for each of these drifts.
fn open_with(drifts: [Int]) -> BrowserTab {
  throws: List<Gesture> = drifts.map(drift => {
    List.filled_by(31, i => Spot { x: 2400 + drift * i / 30, y: 2400 - 6 * i * (30 - i) })
  })

  open_over(level(2400), throws)
}

test "a stream's second throw isn't left on a line by itself" {
  tab = open_with([0, 0])
  tab.resize(1280, 800)
  expect tab.bounding_box("Remove throw 1").y == tab.bounding_box("Remove throw 2").y
}

fn right_of(box: BoundingBox) -> F64 { box.x + box.width }
fn bottom_of(box: BoundingBox) -> F64 { box.y + box.height }

test "a stream's throws stay with its name, however many there are and however wide the window" {
  set_time_limit(120s)
  tosses = each(1..=8)
  tab = open_with(List.filled_by(8, i => if i < tosses { 800 } else { -800 }))
  for width in [320, 360, 820, 1024, 1280, 1920] {
    tab.resize(width, 800)
    expect not tab.overflows_horizontally(css(".streams"))
    names = tab.bounding_boxes(css(".streams .course"))
    expect names.size == if tosses == 8 { 1 } else { 2 }
    for number, name in names {
      throws = tab.bounding_boxes(css(".streams .stream-{number} .throw"))
      expect throws.size == if number == 0 { tosses } else { 8 - tosses }

      // They're all beside the name, or else all in a block that starts right under it.
      are_beside = throws.all(throw => throw.x >= right_of(name) and throw.y < bottom_of(name))
      are_under = throws.all(throw => throw.y >= bottom_of(name))
        and throws[0].x == name.x
        and throws[0].y - bottom_of(name) <= 6.0
      expect are_beside or are_under

      // The next stream's name is clearly farther off than their own.
      if names.get(number + 1) is some(next) {
        expect throws.all(throw => next.y - bottom_of(throw) >= 12.0)
      }
    }
  }
}

test "a throw that's only level with the crowd's top is marked, for a screen reader too" {
  throws: List<Gesture> = [2400, 2399].map(y => through([(1000, 2800), (2000, y), (3000, 2800)]))
  tab = open_over(level(2400), throws)
  expect marked(tab) == ["1"]
  expect tab.name_of(css(".throw:has(.warning) .remove")) == "Remove throw 1, hidden"
  expect tab.name_of(css(".pick", showing: "hidden")) == "Throw 1, 0.1 s, hidden"
  expect marked(open_over([], throws)).is_empty()
}

test "eight hidden throws fit a phone, each on one line and clear of the others" {
  tab = open_over(level(2400), List.filled(8, through([(1000, 2800), (3000, 2800)])))
  tab.resize(360, 800)
  expect marked(tab).size == 8
  expect not tab.overflows_horizontally(css("html"))
    and not tab.overflows_horizontally(css(".streams"))
  boxes = tab.bounding_boxes(css(".streams .course, .streams .throw"))
  for i, box in boxes {
    expect box.height < 30.0 and not boxes[..i].any(other => other.overlaps(box))
  }
}

test "a throw that rises only once it's off the card is marked" {
  along = List.filled_by(12, i => (4000 + 100 * i, 2800))
  up = List.filled_by(19, i => (5200, 2800 - 100 * i))
  expect marked(open_over(level(2400), [through(along + up)])) == ["1"]
}

// These are in hundreds, so that a throw often just touches the crowd's top or the card's edge.
type Across = Int where -6 <= it <= 54
type Down = Int where -6 <= it <= 36
type Ends = List<(Across, Down, Across, Down)> where 4 <= it.size <= 8

test "a throw is marked just when none of it is in the open" (top: Down, ends: Ends) {
  set_time_limit(120s)
  var throws = List<Gesture>(), expected = List<Text>()
  for i, (x, y, to_x, to_y) in ends {
    // Each goes straight up or down and then across, so it's easy to list where it passes.
    throws.push(through([(x, y), (x, to_y), (to_x, to_y)].map(at => (at.0 * 100, at.1 * 100))))
    passed = List.filled_by((to_y - y).abs() + 1, step => (x, min(y, to_y) + step))
      + List.filled_by((to_x - x).abs() + 1, step => (min(x, to_x) + step, to_y))
    if not passed.any(at => 0 <= at.0 < 48 and 0 <= at.1 < min(top, 30)) {
      expected.push("{i + 1}")
    }
  }

  expect marked(open_over(level(top * 100), throws)).sorted() == expected
}

test "the marks follow the card as it is now, with no message" {
  tab = open_card()
  tab.click("Crowd line")
  drag(tab, "The card", [(0, 900), (4790, 900)])
  expect marked(tab) == ["1", "3"]
  tab.click("Undo")
  expect marked(tab).is_empty()
  tab.click("Redo")
  expect marked(tab) == ["1", "3"]
  tab.click(role(:tab, "Confetti"))
  expect marked(tab).is_empty() and tab.count(css(".toast")) == 0

  friend = open_card(browser: "friend")
  friend.visit("/#{link.fragment_for(saved_card(tab))}")
  expect not friend.screen().contains("hidden")
  friend.click("Edit a copy")
  expect marked(friend) == ["1", "3"] and friend.count(css(".toast")) == 0
}
