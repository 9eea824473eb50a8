import test_tabs { BoundingBox, BrowserTab, css, role, wait }
import ../helpers {
  copy_link, drag, ends, has_toast, hidden_message, in_front, marked, open_card, open_over,
  saved_card, selected, streams,
}
import ../paint/probes { disc }
import ../rules/card { Card, Fountain }
import ../rules/gesture { Gesture }
import ../rules/launch { show_of }
import ../rules/link
import ../rules/older { card_in }
import ../rules/shapes { level, through }
import ../rules/space { Spot }
import ../rules/stock { sample_card }
import ../rules/throw { Throw }

with test_tabs

// Opens a card with a one-second throw from the crowd for each of these drifts.
fn open_with(drifts: [Int]) -> BrowserTab {
  throws: List<Gesture> = drifts.map(drift => {
    List.filled_by(31, i => Spot { x: 2400 + drift * i / 30, y: 2400 - 6 * i * (30 - i) })
  })

  open_over(level(2400), throws)
}

test "a stream's second throw isn't left on a line by itself" {
  tab = open_with([0, 0])
  tab.resize(1280, 800)
  expect tab.bounding_box("Remove throw 1").y == tab.bounding_box("Remove throw 2").y
}

fn right_of(box: BoundingBox) -> F64 { box.x + box.width }
fn bottom_of(box: BoundingBox) -> F64 { box.y + box.height }

test "a stream's throws stay with its name, however many there are and however wide the window" {
  set_time_limit(120s)
  tosses = each(1..=8)
  tab = open_with(List.filled_by(8, i => if i < tosses { 800 } else { -800 }))
  for width in [320, 360, 820, 1024, 1280, 1920] {
    tab.resize(width, 800)
    expect not tab.overflows_horizontally(css(".streams"))
    names = tab.bounding_boxes(css(".streams .course"))
    expect names.size == if tosses == 8 { 1 } else { 2 }
    for number, name in names {
      throws = tab.bounding_boxes(css(".streams li:nth-child({number + 1}) .throw"))
      expect throws.size == if number == 0 { tosses } else { 8 - tosses }

      // They're all beside the name, or else all in a block that starts right under it.
      are_beside = throws.all(throw => throw.x >= right_of(name) and throw.y < bottom_of(name))
      are_under = throws.all(throw => throw.y >= bottom_of(name))
        and throws[0].x == name.x
        and throws[0].y - bottom_of(name) <= 6.0
      expect are_beside or are_under

      // The next stream's name is clearly farther off than their own.
      if names.get(number + 1) is some(next) {
        expect throws.all(throw => next.y - bottom_of(throw) >= 12.0)
      }
    }
  }
}

test "a throw that's only level with the crowd's top is marked, for a screen reader too" {
  throws: List<Gesture> = [2400, 2399].map(y => through([(1000, 2800), (2000, y), (3000, 2800)]))
  tab = open_over(level(2400), throws)
  expect marked(tab) == ["1"]
  expect tab.name_of(css(".throw:has(.warning) .remove")) == "Remove throw 1, hidden"
  expect tab.name_of(css(".pick", showing: "hidden")) == "Throw 1, 0.1 s, hidden"
  expect marked(open_over([], throws)).is_empty()
}

test "eight hidden throws fit a phone, each on one line and clear of the others" {
  tab = open_over(level(2400), List.filled(8, through([(1000, 2800), (3000, 2800)])))
  tab.resize(360, 800)
  expect marked(tab).size == 8
  expect not tab.overflows_horizontally(css("html"))
    and not tab.overflows_horizontally(css(".streams"))
  boxes = tab.bounding_boxes(css(".streams .course, .streams .throw"))
  for i, box in boxes {
    expect box.height < 30.0 and not boxes[..i].any(other => other.overlaps(box))
  }
}

test "a throw that rises only once it's off the card is marked" {
  along = List.filled_by(12, i => (4000 + 100 * i, 2800))
  up = List.filled_by(19, i => (5200, 2800 - 100 * i))
  expect marked(open_over(level(2400), [through(along + up)])) == ["1"]
}

// These are in hundreds, so that a throw often just touches the crowd's top or the card's edge.
type Across = Int where -6 <= it <= 54
type Down = Int where -6 <= it <= 36
type Ends = List<(Across, Down, Across, Down)> where 4 <= it.size <= 8

test "a throw is marked just when none of it is in the open" (
  top: Down,
  ends: Ends,
  is_in_front: Bool,
) {
  set_time_limit(120s)
  floor = if is_in_front { 30 } else { min(top, 30) }
  var throws = List<Gesture>(), expected = List<Text>()
  for i, (x, y, to_x, to_y) in ends {
    // Each goes straight up or down and then across, so it's easy to list where it passes.
    throws.push(through([(x, y), (x, to_y), (to_x, to_y)].map(at => (at.0 * 100, at.1 * 100))))
    passed = List.filled_by((to_y - y).abs() + 1, step => (x, min(y, to_y) + step))
      + List.filled_by((to_x - x).abs() + 1, step => (min(x, to_x) + step, to_y))
    if not passed.any(at => 0 <= at.0 < 48 and 0 <= at.1 < floor) { expected.push("{i + 1}") }
  }

  expect marked(open_over(level(top * 100), throws, is_in_front: is_in_front)).sorted() == expected
}

test "in front of the crowd, a throw is hidden only once it's off the card" {
  tab = open_over(level(2400), [2800, 3200].map(y => through([(1000, y), (3000, y)])))
  expect marked(tab) == ["1", "2"]
  tab.click(in_front)
  expect marked(tab) == ["2"] and tab.count(css(".toast")) == 0
  tab.click("Throw 1, 0.0 s")
  for _ in 0..3 { tab.press("down") }

  expect marked(tab) == ["2"] and tab.count(css(".toast")) == 0
  tab.press("down")
  expect marked(tab) == ["1", "2"] and has_toast(tab, hidden_message)
}

test "in front of the crowd, a low throw or its mirror has no message, and nor does switching back" {
  tab = open_over(level(2400), [], is_in_front: true)
  drag(tab, "The card", [(1000, 2800), (3000, 2800)])
  tab.click(css(".pick"))
  tab.click("Add its mirror")
  expect tab.count(css(".throw")) == 2 and marked(tab).is_empty()
  expect tab.texts(css(".toast")).all(text => text.contains("heads another way"))
  wait(10s)
  tab.click(in_front)
  expect marked(tab) == ["1", "2"] and tab.count(css(".toast")) == 0
  tab.click("Undo")
  expect marked(tab).is_empty()
}

test "a low pass in front of the crowd is listed as coming from the side, and is kept as drawn" {
  tab = open_over(level(2400), [], is_in_front: true)
  tab.resize(1400, 1000)
  drag(tab, "The card", [(100, 2600), (50, 2600), (2400, 2600), (4750, 2600)])
  expect streams(tab) == ["Rightward from the left 1 0.3 s"]
  expect ends(tab, 1) == [(100, 2600), (4750, 2600)]
  expect saved_card(tab).fountains[0].throws[0].path.any(spot => spot.x < 100)
}

test "the marks follow the card as it is now, with no message" {
  tab = open_card()
  tab.click("Crowd line")
  drag(tab, "The card", [(0, 900), (4790, 900)])
  expect marked(tab) == ["1", "3"]
  tab.click("Undo")
  expect marked(tab).is_empty()
  tab.click("Redo")
  expect marked(tab) == ["1", "3"]
  tab.click(role(:tab, "Confetti"))
  expect marked(tab).is_empty() and tab.count(css(".toast")) == 0

  friend = open_card(browser: "friend")
  friend.visit("/#{link.fragment_for(saved_card(tab))}")
  expect not friend.screen().contains("hidden")
  friend.click("Edit a copy")
  expect marked(friend) == ["1", "3"] and friend.count(css(".toast")) == 0
}

test "a mirror is added last and selected, until there's no room" {
  tab = open_card()
  tab.click("Throw 1, 1.8 s")
  tab.press_in("Add its mirror", "enter")
  expect selected(tab) == ["4"] and ends(tab, 4) == [(4350, 2478), (3200, 2368)]
  expect streams(tab)[1] == "Leftward from the crowd 3 2.0 s 4 1.8 s"
  for _ in 0..4 { tab.press("enter") }

  expect selected(tab) == ["8"] and tab.count(css(".toast")) == 0
  tab.press("enter")
  expect has_toast(tab, "There's room for 8 throws. Remove one to add another.")
  expect selected(tab) == ["8"] and tab.count(css(".throw")) == 8
  tab.click("Undo")
  expect tab.count(css(".throw")) == 7 and not tab.is_visible("Add its mirror")
}

test "a mirror has its throw's new time, and gets the message if it's hidden" {
  hill = through([(0, 2800), (4800, 1000)])
  tab = open_over(hill, [through([(400, 2600), (900, 2000), (1400, 2300)])])
  tab.click(css(".pick"))
  tab.type("Time", "25")
  tab.click("Add its mirror")
  expect tab.texts(css(".throw")) == ["1 2.5 s", "2 2.5 s hidden"]
    and has_toast(tab, hidden_message)
}

// Where each copy is in each frame, from when it leaves the crowd until it's at its throw's height.
fn rises_of(card: Card) -> List<List<Spot>> {
  show_of(card).flights.map(flight => {
    spots = flight.track.spots
    start = spots.find_where(spot => spot.y <= 2400) else panic("it never left")
    end = spots.find_where(spot => spot.y <= 600) else panic("it never got there")
    List.filled_by(end - start + 1, frame => spots[start + frame])
  })
}

test "Time stretches every copy's blend along the same path, and can be put back exactly" {
  // It starts slowly, and then hurries.
  path = through(List.filled_by(46, i => (1000 + 10 * i, 2400 - 20 * i - 4 * i * i / 9)))
  caps = Fountain {
    name: "Caps",
    drawing: disc(:green),
    throws: [Throw(path)],
    speed: 100,
    variety: 0,
  }

  first = Card { crowd_line: level(2400), fountains: [caps] }
  tab = open_card(first)
  tab.click("Throw 1, 1.5 s")
  tab.type("Time", "30")
  tab.reload()
  expect streams(tab) == ["Rightward from the crowd 1 3.0 s"]
  expect card_in(copy_link(tab)) == saved_card(tab)

  (quick, slow) = (rises_of(first), rises_of(saved_card(tab)))
  expect quick.size == 40 and slow.size == 40
  for i, rise in quick {
    expect rise.size == 90 + 1 and slow[i].size == 180 + 1
    expect List.filled_by(91, frame => slow[i][2 * frame]) == rise
  }

  tab.click("Throw 1, 3.0 s")
  tab.press_in("Time", "home")
  expect tab.texts(css(".edits output")) == ["0.4 s"]
  tab.press("end")
  tab.press("left")
  expect tab.attribute("Time", "aria-valuetext") == "5.9 s"
  tab.type("Time", "15")
  expect saved_card(tab) == first
}

test "one slide of Time is one step, and changes just the selected throw" {
  tab = open_card()
  tab.resize(1280, 800)
  tab.click("Throw 2, 2.4 s")
  slider = tab.bounding_box("Time")
  for i, part in [0.5, 0.7, 0.99] {
    tab.point_at("Time", slider.width * part, slider.height / 2.0)
    if i == 0 { tab.pointer_down() }
  }

  tab.pointer_up()
  expect tab.texts(css(".throw")) == ["1 1.8 s", "2 6.0 s", "3 2.0 s"]
  tab.click("Throw 3, 2.0 s")
  expect tab.value("Time") == "20"
  tab.click("Undo")
  expect saved_card(tab) == sample_card() and tab.is_disabled("Undo")
}

test "a throw that's briefer than Time's least goes up to that, and no lower again" {
  (beats, shown) = each((10, "0.3 s"), (2, "0.1 s"))
  tab = open_over(level(2400), [through(List.filled_by(beats + 1, i => (1000, 2400 - 100 * i)))])
  tab.click(css(".pick"))
  expect tab.texts(css(".edits output")) == [shown] and tab.is_disabled("Undo")
  for key in ["right", "left", "home"] {
    tab.press_in("Time", key)
    expect tab.texts(css(".throw")) == ["1 0.4 s"]
  }
}
