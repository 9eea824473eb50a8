import test_tabs { BrowserTab, css, role, wait }
import ../helpers {
  begin_drag, drag, has_toast, hidden_message, in_color_of, marked, open_card, saved_card, streams,
  throw,
}
import ../rules/crowd { Crowd }
import ../rules/stock { sample_card }

with test_tabs

const sample_streams: List<Text> = [
  "Rightward from the crowd 1 1.8 s 2 2.4 s",
  "Leftward from the crowd 3 2.0 s",
]

test "a throw joins the stream that heads its way, and keeps the hand's timing" {
  tab = open_card()
  expect streams(tab) == sample_streams
  throw(tab, 3000, 2000)
  expect streams(tab) == [sample_streams[0], "Leftward from the crowd 3 2.0 s 4 0.6 s"]
  expect tab.texts(css(".guide{in_color_of(1)} text")) == ["3", "4"]
  expect not has_toast(tab, "a stream of its own")

  added = saved_card(tab).fountains[0].throws[3].path
  expect (added[0].x - 3000).abs() < 10 and (added[added.size - 1].x - 2000).abs() < 10
}

test "an opposing throw starts a stream of its own" {
  tab = open_card()
  tab.click("Remove throw 3")
  expect streams(tab) == [sample_streams[0]]
  throw(tab, 3000, 2000)
  expect streams(tab) == [sample_streams[0], "Leftward from the crowd 3 0.6 s"]
  expect has_toast(tab, "a stream of its own")
}

test "a throw that heads the same way from another place isn't said to head another way" {
  tab = open_card()
  tab.click("Remove throw 3")
  drag(tab, "The card", [(50, 900), (1500, 800), (3000, 900)])
  expect streams(tab) == [sample_streams[0], "Rightward from the left 3 0.3 s"]
  expect has_toast(tab, "a stream of its own") and not has_toast(tab, "heads another way")
}

test "a throw is told the true reason for a stream of its own, and only if it has one" {
  set_time_limit(120s)
  (start, is_from_the_crowd) = each(((2400, 2400), true), ((2400, 50), false))
  is_leftward = each(false, true)
  tab = open_card()
  tab.click("Remove throw 3")
  drag(tab, "The card", [start, (if is_leftward { 1600 } else { 3200 }, 1200)])
  expect has_toast(tab, "comes from another place") == not is_from_the_crowd
  expect has_toast(tab, "heads another way") == (is_from_the_crowd and is_leftward)
}

test "a throw behind the crowd is taken with a message, and its mark outlasts a reload" {
  tab = open_card()
  drag(tab, "The card", [(1000, 2800), (3000, 2800)])
  expect has_toast(tab, hidden_message)
  expect streams(tab) == ["{sample_streams[0]} 4 0.3 s hidden", sample_streams[1]]
  tab.reload()
  expect marked(tab) == ["4"] and not has_toast(tab, hidden_message)
}

test "a hidden throw's message takes the place of the one about a stream of its own" {
  tab = open_card()
  tab.click("Remove throw 3")
  drag(tab, "The card", [(3000, 2800), (1000, 2800)])
  expect streams(tab) == [sample_streams[0], "Leftward from the crowd 3 0.3 s hidden"]
  expect has_toast(tab, hidden_message) and not has_toast(tab, "heads another way")
}

test "tosses straight up and back join one stream, with no word of another way" {
  tab = open_card()
  for _ in 0..3 { tab.click("Remove throw 1") }

  for (x, landing) in [(1000, (1040, 2430)), (2400, (2370, 2420)), (3800, (3810, 2340))] {
    drag(tab, "The card", [(x, 2400), (x, 1300), (x, 900), (x, 1300), landing])
    expect not has_toast(tab, "heads another way")
  }

  expect streams(tab) == ["There and back from the crowd 1 0.4 s 2 0.4 s 3 0.4 s"]
}

test "a stream of straight tosses takes the name of an arc that joins it" {
  tab = open_card()
  for _ in 0..3 { tab.click("Remove throw 1") }

  for (from, to) in [(1000, 1040), (3500, 4300), (2400, 1600)] { throw(tab, from, to) }

  expect streams(tab)
    == ["Rightward from the crowd 1 0.6 s 2 0.6 s", "Leftward from the crowd 3 0.6 s"]
}

test "a Downward stream is There and back for as long as it has a toss that climbs" {
  tab = open_card()
  for _ in 0..3 { tab.click("Remove throw 1") }

  drag(tab, "The card", [(2000, 2100), (2000, 2950)])
  drag(tab, "The card", [(2400, 2400), (2400, 900), (2400, 2800)])
  expect streams(tab) == ["There and back from the crowd 1 0.3 s 2 0.3 s"]
  tab.click("Remove throw 2")
  expect streams(tab) == ["Downward from the crowd 1 0.3 s"]
}

test "a click isn't a throw, and nor is a ninth drag" {
  tab = open_card()
  drag(tab, "The card", [(2000, 1000)])
  expect has_toast(tab, "hold and sweep") and tab.is_disabled("Undo")
  for _ in 0..6 { drag(tab, "The card", [(1000, 2450), (1500, 1000)]) }

  expect has_toast(tab, "There's room for 8 throws") and tab.count(css(".guide")) == 8
}

test "Escape abandons a drag" {
  tab = open_card()
  begin_drag(tab, "The card", [(1000, 2400), (1500, 1000)])
  expect tab.count(css(".trail")) == 1
  tab.press("escape")
  expect tab.count(css(".trail")) == 0
  tab.pointer_up()
  expect streams(tab) == sample_streams
}

test "a second finger is ignored, and an interrupted touch throws nothing" {
  tab = open_card()
  surface = role(:img, "The card")
  tab.finger_down(surface, 1000.0, 2450.0)
  tab.finger_down(surface, 4000.0, 2450.0, finger: 2)
  tab.finger_move(surface, 3000.0, 500.0, finger: 2)
  tab.finger_up(finger: 2)
  tab.finger_move(surface, 2000.0, 1000.0)
  tab.finger_up()
  expect tab.texts(css(".guide{in_color_of(0)} text")) == ["1", "2", "4"]

  tab.finger_down(surface, 1000.0, 2450.0)
  tab.finger_move(surface, 2000.0, 1000.0)
  tab.cancel_touch()
  expect tab.count(css(".guide")) == 4 and tab.count(css(".trail")) == 0
}

fn is_moving(tab: BrowserTab) -> Bool {
  frame = tab.value("Frame")
  wait(300ms)
  tab.value("Frame") != frame
}

test "a playing card stands still during a drag, and goes on by itself however that ends" {
  set_time_limit(120s)
  tab = open_card()
  tab.click("Play")
  for ending in ["letting go", "escape", "Arrange"] {
    begin_drag(tab, if ending == "escape" { "Flutter pad" } else { "The card" }, [
      (200, 900), (900, 200),
    ])
    expect not is_moving(tab) and tab.is_visible("Pause")
    if ending == "letting go" { tab.pointer_up() }
    if ending == "escape" { tab.press("escape") }
    if ending == "Arrange" { tab.press_in("Arrange", "enter") }
    expect is_moving(tab)
    if ending != "letting go" { tab.pointer_up() }
  }
}

test "the card waits for the last of two fingers, and a paused one stays paused" {
  tab = open_card()
  throw(tab, 1000, 2000)
  expect not is_moving(tab)
  tab.click("Play")
  tab.finger_down(role(:img, "The card"), 1000.0, 2450.0)
  tab.finger_down(role(:img, "Drawing pad"), 500.0, 500.0, finger: 2)
  tab.finger_up(finger: 2)
  expect not is_moving(tab)
  tab.cancel_touch()
  expect is_moving(tab)
}

test "a throw may run off the card" {
  tab = open_card()
  drag(tab, "The card", [(4000, 2450), (4600, 1500), (6000, 900)])
  expect saved_card(tab).fountains[0].throws[3].path.last()?.x == 5400
}

test "the crowd moves to a new line, and then a drag throws again" {
  tab = open_card()
  tab.click("Crowd line")
  drag(tab, "The card", [(2000, 1000), (2050, 2500)])
  expect has_toast(tab, "from side to side") and tab.is_disabled("Undo")
  drag(tab, "The card", [(1000, 2000), (3000, 2600)])
  expect (Crowd.along(saved_card(tab).crowd_line).top_at(2000) - 2300).abs() < 15
  expect tab.attribute("Throw", "aria-pressed") == "true"
}

test "a crowd's line needs 300 of its width on the card" {
  (from, to, is_taken) = each((2000, 2280, false), (4600, 5300, false), (2000, 2320, true))
  tab = open_card()
  tab.click("Crowd line")
  drag(tab, "The card", [(from, 2000), (to, 2000)])
  expect tab.is_enabled("Undo") == is_taken
  expect has_toast(tab, "Draw the crowd's line from side to side.") == not is_taken
  expect tab.texts(css(".toolbar [aria-pressed=true]"))
    == [if is_taken { "Throw" } else { "Crowd line" }]
}

test "the hint for Arrange says how, or that there's nothing to arrange" {
  tab = open_card()
  tab.click("Arrange")
  for _ in 0..3 {
    expect tab.texts(css(".hint")) == ["Drag a number, or press it and use the arrow keys."]
    tab.click("Remove throw 1")
  }

  expect tab.texts(css(".hint")) == ["There's nothing to arrange yet. Choose Throw first."]
}

test "the guides can be hidden" {
  tab = open_card()
  expect tab.count(css(".guide")) == 3
  tab.click("Guides")
  expect tab.count(css(".guide")) == 0
}

test "a change can be undone and redone, and outlasts a reload" {
  tab = open_card()
  tab.click("Remove throw 1")
  tab.click("Undo")
  expect saved_card(tab) == sample_card() and tab.is_disabled("Undo")
  tab.click("Redo")
  tab.reload()
  expect streams(tab) == ["Rightward from the crowd 1 2.4 s", "Leftward from the crowd 2 2.0 s"]
}
