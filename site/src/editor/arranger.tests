import test_tabs { BrowserTab, css, open_tab, role, wait }
import ../helpers {
  ends, has_toast, hidden_message, marked, open_card, open_over, saved_card, selected, streams,
  throw,
}
import ../rules/shapes { level, through }
import ../rules/stock { sample_card }

with test_tabs

test "a number on the card or a throw in the list selects it, in both places" {
  tab = open_card()
  tab.click("Guides")
  tab.click("Throw 2, 2.4 s")
  expect tab.attribute("Arrange", "aria-pressed") == "true" and selected(tab) == ["2"]
  expect tab.count(css(".guide")) == 3 and tab.is_checked("Guides")
  tab.click("Move throw 3")
  expect selected(tab) == ["3"]
  tab.press_in("Move throw 1", "enter")
  expect selected(tab) == ["1"] and tab.is_disabled("Undo")
  tab.click("Throw")
  expect tab.count(css(".guide")) == 0
}

fn select_first(tab: BrowserTab) {
  tab.click(css(".throw .pick", showing: "1.8 s"))
  expect selected(tab) == ["1"]
}

test "another thing or tool clears the selection, and so does removing a throw" {
  set_time_limit(120s)
  tab = open_card()
  errands: List<List<Text>> = [
    ["Throw", "Arrange"],
    ["Crowd line", "Arrange"],
    ["Confetti", "Caps"],
    ["New", "Sample card", "Arrange"],
    ["Remove throw 3"],
    ["Undo"],
    ["Redo"],
    ["Add", "Stars", "Caps"],
    ["Remove Caps"],
  ]

  for buttons in errands {
    select_first(tab)
    for button in buttons { tab.click(button) }

    expect selected(tab).is_empty()
  }
}

test "the selection outlasts other changes and their Undo, but not another tab's" {
  tab = open_card()
  select_first(tab)
  for button in ["Arrange", "Caps", "Night", "Undo", "Redo", "Play card", "Back to editing"] {
    tab.click(button)
  }

  expect selected(tab) == ["1"]
  open_tab("/").click("Remove throw 1")
  expect selected(tab).is_empty()
}

test "a drag that isn't on a number changes nothing" {
  tab = open_card()
  select_first(tab)
  throw(tab, 3000, 2500)
  expect tab.is_disabled("Undo") and selected(tab) == ["1"] and tab.count(css(".toast")) == 0
}

test "where numbers overlap, the selected one wins" {
  tab = open_over([], List.filled(3, through([(1000, 2400), (1500, 1000)])))
  for number in [2, 1, 3] {
    tab.click("Throw {number}, 0.0 s")

    // This fails if another is over it.
    tab.click("Move throw {number}")
    expect selected(tab) == ["{number}"]
  }
}

test "on a phone, numbers are 24 pixels wide and wholly on the card, wherever their throws start" {
  starts = [(-600, -600), (5400, 3600), (0, 3000), (4800, 0), (2400, 2400)]
  tab = open_over([], starts.map(start => through([start, (2400, 1000)])))
  tab.resize(360, 800)
  tab.click("Arrange")
  expect not tab.overflows_horizontally(css("html"))
  card = tab.bounding_box(role(:img, "The card"))
  boxes = tab.bounding_boxes(css(".handle"))
  expect boxes.size == 5
  for box in boxes {
    expect box.width >= 24.0 and box.height >= 24.0
    expect card.x <= box.x <= card.x + card.width - box.width
    expect card.y <= box.y <= card.y + card.height - box.height
  }
}

// Presses a throw's number at `from`, and moves to `to`. The pointer stays down.
fn grab(tab: BrowserTab, from: (Int, Int), to: (Int, Int)) {
  card = tab.bounding_box(css(".arranger"))
  for i, (x, y) in [from, to] {
    tab.point_at(css(".arranger"), F64(x) * card.width / 4800.0, F64(y) * card.height / 3000.0)
    if i == 0 { tab.pointer_down() }
  }
}

// The card is then 960 pixels wide, so each is just 5 units.
fn arrange(tab: BrowserTab) {
  tab.resize(1400, 1000)
  tab.click("Arrange")
  expect tab.bounding_box(css(".arranger")).width == 960.0
}

fn guide(tab: BrowserTab) -> Text { tab.attribute(css(".guide.selected .edging"), "d") else "" }

test "dragging a number moves its whole throw, as one step" {
  tab = open_card(sample_card())
  arrange(tab)
  grab(tab, (450, 2478), (950, 2478))
  expect guide(tab).starts_with("M950 2478h") and guide(tab).ends_with("L2100 2368")
  tab.pointer_up()
  expect ends(tab, 1) == [(950, 2478), (2100, 2368)] and selected(tab) == ["1"]
  expect streams(tab)
    == ["Rightward from the crowd 1 1.8 s 2 2.4 s", "Leftward from the crowd 3 2.0 s"]
  tab.click("Undo")
  expect saved_card(tab) == sample_card() and tab.is_disabled("Undo") and selected(tab) == ["1"]
}

test "Escape abandons a move, and a press that doesn't move only selects" {
  tab = open_card()
  arrange(tab)
  grab(tab, (450, 2478), (950, 2478))
  tab.press("escape")
  tab.point_at(css(".arranger"), 300.0, 300.0)
  expect guide(tab).starts_with("M450 2478h")
  tab.pointer_up()
  expect selected(tab) == ["1"] and tab.is_disabled("Undo")

  // This is off the number's middle.
  grab(tab, (1930, 2400), (1930, 2400))
  tab.pointer_up()
  expect selected(tab) == ["2"] and tab.is_disabled("Undo")
}

test "a throw that's stopped across still goes down, and a key that can't move it isn't a step" {
  tab = open_card()
  arrange(tab)
  tab.focus("Speed")
  grab(tab, (1900, 2388), (4700, 2488))
  expect guide(tab).starts_with("M4100 2488h")
  tab.pointer_up()
  tab.press("right")
  expect ends(tab, 2) == [(4100, 2488), (5400, 2468)]
  tab.click("Undo")
  expect saved_card(tab) == sample_card() and tab.is_disabled("Undo")
}

test "a finger moves a throw, a second one is ignored, and an interrupted touch moves nothing" {
  tab = open_card()
  arrange(tab)
  card = css(".arranger")
  tab.finger_down(card, 90.0, 495.0)
  tab.finger_down(card, 880.0, 495.0, finger: 2)
  tab.finger_move(card, 700.0, 300.0, finger: 2)
  tab.finger_up(finger: 2)
  tab.finger_move(card, 190.0, 475.0)
  tab.finger_up()
  expect ends(tab, 1) == [(950, 2378), (2100, 2268)] and selected(tab) == ["1"]

  tab.finger_down(card, 190.0, 475.0)
  tab.finger_move(card, 500.0, 300.0)
  tab.cancel_touch()
  expect guide(tab).starts_with("M950 2378h")
  tab.click("Undo")
  expect saved_card(tab) == sample_card()
}

test "a drag moves nothing if the throws are numbered afresh meanwhile" {
  tab = open_card()
  tab.click("Remove throw 1")
  arrange(tab)
  grab(tab, (1900, 2388), (2500, 2388))
  tab.press("ctrl+z")
  tab.pointer_up()
  expect saved_card(tab) == sample_card() and selected(tab).is_empty()
}

test "the move that hides a throw has a message, and the one that shows it clears its mark" {
  tab = open_over(level(2400), [through([(1000, 2400), (1500, 2000), (2000, 2400)])])
  tab.click(css(".pick"))
  for _ in 0..7 { tab.press("down") }

  expect marked(tab).is_empty() and tab.count(css(".toast")) == 0
  tab.press("down")
  expect marked(tab) == ["1"] and has_toast(tab, hidden_message)
  wait(10s)
  tab.press("left")
  expect marked(tab) == ["1"] and tab.count(css(".toast")) == 0
  tab.press("up")
  expect marked(tab).is_empty() and ends(tab, 1) == [(950, 2750), (1950, 2750)]
}

test "a moved throw keeps its number and the focus, and is sorted as if it were drawn there" {
  paths = [1000, 2000].map(x => List.filled_by(21, i => (x + 100 * i, 2400 - 50 * i)))
  tab = open_over(level(2400), paths.map(through))
  expect streams(tab) == ["Rightward from the crowd 1 0.7 s 2 0.7 s"]
  tab.click("Throw 1, 0.7 s")
  for key in ["left", "up"] {
    for _ in 0..20 { tab.press(key) }
  }

  expect ends(tab, 1) == [(0, 1400), (2000, 400)] and tab.is_focused("Throw 1, 0.7 s")
  expect streams(tab) == ["Rightward from the left 1 0.7 s", "Rightward from the crowd 2 0.7 s"]
  tab.click("Throw 2, 0.7 s")
  for key in ["left", "left", "up"] {
    for _ in 0..20 { tab.press(key) }
  }

  expect streams(tab) == ["Rightward from the left 1 0.7 s 2 0.7 s"]
  expect tab.is_focused("Throw 2, 0.7 s")
}

test "each press of an arrow key is one step, however long it's held" {
  tab = open_card()
  select_first(tab)
  tab.press("right")
  tab.key_down("right")
  for _ in 0..3 { tab.key_repeat("right") }

  tab.key_up("right")
  expect ends(tab, 1)[0] == (700, 2478)
  for x in [500, 450] {
    tab.click("Undo")
    expect ends(tab, 1)[0] == (x, 2478)
  }

  // Undo is disabled now, so nothing has the focus.
  tab.press("left")
  tab.reload()
  expect ends(tab, 1)[0] == (400, 2478)
}

test "an arrow key doesn't move a throw from a control that uses it, or while the card plays" {
  tab = open_card()
  select_first(tab)
  tab.press_in("Speed", "right")
  tab.press_in("Greeting", "left")
  tab.press_in(role(:tab, "Caps"), "down")
  tab.press_in("New", "down")
  for key in ["down", "left", "escape"] { tab.press(key) }

  tab.click("Play card")
  tab.press("up")
  tab.press("escape")
  caps = saved_card(tab).fountains[0]
  expect caps.speed == 71 and caps.throws == sample_card().fountains[0].throws
  expect selected(tab) == ["1"]
}
