import test_tabs { BrowserTab, css }
import ../helpers { in_front, open_card, saved_card }
import ../rules/card { Fountain }
import ../rules/stock { sample_card }

with test_tabs

fn hold(tab: BrowserTab, key: Str, repeats: Int) {
  tab.key_down(key)
  for _ in 0..repeats { tab.key_repeat(key) }

  tab.key_up(key)
}

test "holding the arrow keys on Size doesn't use up the Undo that brings back a card" {
  set_time_limit(120s)
  tab = open_card()
  tab.type("Greeting", "Mine")
  for button in ["New", "Blank card", "Replace it"] { tab.click(button) }

  tab.focus("Size")
  for _ in 0..5 {
    hold(tab, "right", 30)
    hold(tab, "left", 30)
  }

  for undos in 1..=10 {
    tab.click("Undo")
    expect tab.value("Size") == if undos % 2 == 0 { "150" } else { "181" }
    expect tab.value("Greeting") == ""
  }

  tab.click("Undo")
  expect tab.value("Greeting") == "Mine"
}

test "three separate presses on a slider are three steps" {
  tab = open_card()
  for _ in 0..3 { tab.press_in("Size", "right") }

  for size in ["152", "151", "150"] {
    tab.click("Undo")
    expect tab.value("Size") == size
  }

  expect saved_card(tab) == sample_card() and tab.is_disabled("Undo")
}

// It has every slider on show, and room to add and remove several things and throws.
fn open_with_every_control() -> BrowserTab {
  var full = sample_card()
  full.fountains[0].launch = :near_throws
  full.fountains.push(Fountain { name: "Third" })
  tab = open_card(full)
  tab.click("Throw 1, 1.8 s")
  tab
}

fn steps_taken(tab: BrowserTab) -> Int {
  var steps = 0
  while not tab.is_disabled("Undo") {
    tab.click("Undo")
    steps += 1
  }

  steps
}

test "on every slider, each press of any key that moves it is one step, however long it's held" {
  set_time_limit(120s)
  keys = each(["right", "right", "left"], ["down", "up", "pagedown"], ["end", "home", "pageup"])
  tab = open_with_every_control()
  before = saved_card(tab)
  sliders = tab.texts(css(".slider > span"))
  expect sliders.size == tab.count(css("input[type=range]:not([aria-label=Frame])"))
  for slider in sliders {
    tab.focus(slider)
    for key in keys { hold(tab, key, 1) }

    expect (slider, steps_taken(tab)) == (slider, 3) and saved_card(tab) == before
  }
}

test "a key that's held on any other control that changes the card is one step too" {
  set_time_limit(120s)
  (control, key) = each(
    ("Add its mirror", "enter"),
    ("Remove throw 1", "enter"),
    ("Remove Caps", "enter"),
    ("Night", "enter"),
    (in_front, "space"),
    ("Name", "backspace"),
    ("Move throw 1", "up"),
  )

  tab = open_with_every_control()
  before = saved_card(tab)
  tab.focus(control)
  hold(tab, key, 5)
  expect steps_taken(tab) == 1 and saved_card(tab) == before
}

test "another key going down or up doesn't split a held key's step" {
  tab = open_card()
  tab.focus("Size")
  tab.key_down("right")
  tab.key_down("up")
  tab.key_up("right")
  tab.key_repeat("up")
  hold(tab, "shift", 0)
  tab.key_repeat("up")
  tab.key_up("up")
  expect tab.value("Size") == "154" and steps_taken(tab) == 2
}

test "a held key's step doesn't swallow another change, and one that's undone is begun afresh" {
  tab = open_card()
  tab.focus("Loop")

  // The last of these repeats come after it has reached its end.
  hold(tab, "right", 5)
  tab.type("Loop", "2")
  expect steps_taken(tab) == 2

  tab.focus("Size")
  tab.key_down("right")
  tab.press("ctrl+z")
  tab.key_repeat("right")
  tab.key_up("right")
  expect tab.is_disabled("Redo") and steps_taken(tab) == 1 and saved_card(tab) == sample_card()
}

test "a press is a step of its own after a slide that came back to where it began" {
  tab = open_card()
  tab.resize(1280, 800)
  slider = tab.bounding_box("Loop")
  for i, part in [0.5, 0.99, 0.5] {
    tab.point_at("Loop", slider.width * part, slider.height / 2.0)
    if i == 0 { tab.pointer_down() }
  }

  tab.pointer_up()
  tab.press_in("Loop", "right")
  expect tab.value("Loop") == "6" and steps_taken(tab) == 2
}

test "Undo takes back just the last 200 changes" {
  set_time_limit(240s)
  tab = open_card()

  // So many presses are much quicker by keyboard than by mouse.
  for press in 0..201 {
    tab.press_in(if press % 2 == 0 { "Night" } else { "Noon" }, "enter")
  }

  for _ in 0..200 {
    expect tab.is_enabled("Undo")
    tab.press("ctrl+z")
  }

  expect tab.is_disabled("Undo") and saved_card(tab).sky == :night
  tab.press("ctrl+y")
  expect saved_card(tab).sky == :noon
}

fn type_at_end(tab: BrowserTab, field: Str, letters: Str) {
  tab.press_in(field, "end")
  for letter in letters.chars { tab.press("{letter}") }
}

test "a run of typing ends when its field is left" {
  tab = open_card()
  type_at_end(tab, "Greeting", "ab")
  type_at_end(tab, "Message", "cd")
  tab.focus("Night")
  type_at_end(tab, "Message", "ef")
  for (greeting, message) in [("ab", "cdef"), ("ab", "cd"), ("ab", "")] {
    expect tab.value("Greeting") == "Congratulations!{greeting}"
    expect tab.value("Message") == "Hats off to the class of 2027{message}"
    tab.click("Undo")
  }

  expect saved_card(tab) == sample_card() and tab.is_disabled("Undo")
}

test "choosing a throw parts the repeats of a held key" {
  tab = open_card()
  tab.click("Throw 1, 1.8 s")
  tab.key_down("right")
  tab.key_repeat("right")
  tab.click("Throw 2, 2.4 s")
  for _ in 0..2 { tab.key_repeat("right") }

  tab.key_up("right")
  expect steps_taken(tab) == 2 and saved_card(tab) == sample_card()
}
