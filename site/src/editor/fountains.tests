import test_tabs { BrowserTab, css, role }
import ../helpers {
  copy_link, drag, ends, in_front, open_card, saved_card, selected, streams, throw,
}
import ../paint/probes { canvas_in, foot_of_swoop, is_green, lowest_frame, swooper }
import ../rules/older { arch_link, arranged_json, arranged_link, card_in, mixed_json }
import ../rules/shapes { over_level_crowd }
import ../rules/stock { sample_card }

with test_tabs

fn add(tab: BrowserTab, thing: Str) {
  tab.click("Add")
  tab.click(role(:menuitem, thing))
}

test "birds come with their own stream, and a throw goes to the chosen thing" {
  tab = open_card()
  add(tab, "Birds")
  expect tab.texts(role(:tab)) == ["Caps", "Confetti", "Birds"]
  expect streams(tab) == ["Rightward from the left 1 5.0 s 2 5.7 s"]
  drag(tab, "The card", [(4600, 700), (3600, 600), (2600, 700)])
  expect streams(tab)[1] == "Leftward from the right 3 0.3 s"
  expect saved_card(tab).fountains.map(fountain => fountain.throws.size) == [3, 2, 3]
}

test "there's room for five things, and the last can't be removed" {
  tab = open_card()
  for thing in ["Stars", "Balloons", "Draw my own"] { add(tab, thing) }

  expect not tab.is_visible("Add")
  tab.click(role(:tab, "Confetti"))
  for name in ["Confetti", "Stars", "Balloons", "My thing"] { tab.click("Remove {name}") }

  expect tab.texts(role(:tab)) == ["Caps"] and tab.is_disabled("Remove Caps")
}

test "undoing an added thing leaves another one chosen" {
  tab = open_card()
  add(tab, "Birds")
  tab.click("Undo")
  expect tab.texts(css("[role=tab][aria-selected=true]")) == ["Confetti"]
}

test "each setting changes its own part of the chosen thing" {
  tab = open_card()
  tab.click(role(:tab, "Confetti"))
  tab.click("Float")
  for (label, value) in [("How many", "30"), ("Size", "20"), ("Speed", "150"), ("Variety", "0")] {
    tab.type(label, value)
  }

  tab.type("Name", "")
  expect tab.texts(css(".settings output")) == ["30 a second", "20", "150%", "0%"]
  expect tab.texts(role(:tab)) == ["Caps", "Unnamed"]
  [caps, other] = saved_card(tab).fountains else panic("there should be two fountains")
  expect (other.motion, other.rate, other.reach, other.speed, other.variety)
    == (:float, 30, 20, 150, 0)
  expect caps.rate == 8
}

test "Home and End give each slider's limits, and a card that's at the highest can be read back" {
  tab = open_card()
  sliders = [
    ("How many", "1 a second", "30 a second"),
    ("Size", "20", "320"),
    ("Speed", "30%", "150%"),
    ("Variety", "0%", "100%"),
    ("Loop", "2 s", "8 s"),
  ]

  for (label, lowest, highest) in sliders {
    for (key, shown) in [("home", lowest), ("end", highest)] {
      tab.press_in(label, key)
      expect tab.attribute(label, "aria-valuetext") == shown
    }
  }

  before = tab.screen()
  tab.reload()
  expect tab.screen() == before.replace("[Undo]", "[Undo, disabled]")
  expect tab.count(role(:alert)) == 0
}

test "a run of typing is one step, and doesn't swallow the next change" {
  tab = open_card()
  tab.type("Name", "Hats")
  throw(tab, 1000, 2000)
  tab.click("Undo")
  expect tab.value("Name") == "Hats" and tab.count(css(".guide")) == 3
  tab.click("Undo")
  expect tab.value("Name") == "Caps" and tab.is_disabled("Undo")
}

test "the card's words, sky and loop can be changed" {
  tab = open_card()
  tab.type("Greeting", "Bravo, Zoë")
  tab.type("Message", "Love, Gran")
  tab.click("Night")
  tab.type("Frame", "299")
  tab.type("Loop", "2")
  expect tab.name_of(css("canvas")) == "An animated card with Caps, Confetti. Bravo, Zoë Love, Gran"
  expect tab.texts(css(".frame-number")) == ["Frame 60 of 120"]
  expect saved_card(tab).sky == :night
}

test "Launch is each thing's own, and is All along for the sample and for a new thing" {
  tab = open_card()
  expect tab.attribute("All along", "aria-pressed") == "true" and not tab.is_visible("Distance")
  tab.click("Near my throws")
  expect tab.value("Distance") == "300"
  for (key, distance) in [("right", "350"), ("home", "0"), ("end", "1500")] {
    tab.press_in("Distance", key)
    expect tab.attribute("Distance", "aria-valuetext") == distance
  }

  add(tab, "Birds")
  add(tab, "Draw my own")
  expect saved_card(tab).fountains.map(fountain => (fountain.launch, fountain.distance))
    == [(:near_throws, 1500), (:all_along, 300), (:all_along, 300), (:all_along, 300)]
}

test "Launch outlasts a reload and reaches a link, and All along gives an older card back" {
  tab = open_card()
  tab.visit("/#{arch_link}")
  tab.click("Edit a copy")
  tab.click("Near my throws")
  tab.reload()
  linked = card_in(copy_link(tab))
  expect linked == saved_card(tab) and linked.fountains[0].launch == :near_throws
  tab.click("All along")
  expect saved_card(tab) == card_in(arch_link)
  tab.click("Undo")
  expect saved_card(tab) == linked
}

test "In front of the crowd is each thing's own, and is off for the sample and for any new thing" {
  tab = open_card()
  expect not tab.is_checked(in_front)
  tab.click(role(:tab, "Confetti"))
  expect not tab.is_checked(in_front)
  tab.click(in_front)
  for thing in ["Birds", "Draw my own"] {
    add(tab, thing)
    expect not tab.is_checked(in_front)
  }

  expect saved_card(tab).fountains.map(it => it.is_in_front) == [false, true, false, false]
  tab.click(role(:tab, "Confetti"))
  expect tab.is_checked(role(:switch, in_front)) and tab.count(css(".toast")) == 0
}

test "every switch is off in a link or a saved card from before there was one" {
  tab = open_card()
  tab.store(:local, "card", each(arranged_json, mixed_json))
  tab.reload()
  if each(false, true) {
    tab.visit("/#{arranged_link}")
    tab.click("Edit a copy")
    if tab.is_visible("Replace it") { tab.click("Replace it") }
  }

  for thing in ["Caps", "Birds"] {
    tab.click(role(:tab, thing))
    expect not tab.is_checked(in_front) and tab.count(role(:alert)) == 0
  }
}

test "each press of the switch is one step, by keyboard too, and leaves the streams alone" {
  tab = open_card()
  before = streams(tab)
  for _ in 0..3 { tab.press_in(in_front, "space") }

  expect tab.is_checked(in_front) and tab.is_focused(in_front) and streams(tab) == before
  for is_on in [false, true, false] {
    tab.press("ctrl+z")
    expect tab.is_checked(in_front) == is_on
  }

  expect saved_card(tab) == sample_card() and tab.is_disabled("Undo")
  tab.click("Redo")
  expect tab.is_checked(in_front) and saved_card(tab).fountains[0].is_in_front
}

test "the switch keeps the selection, and leaves the arrow keys to the selected throw" {
  tab = open_card()
  tab.click("Throw 1, 1.8 s")
  tab.press_in(in_front, "space")
  tab.press("right")
  expect selected(tab) == ["1"] and ends(tab, 1)[0] == (500, 2478)
  tab.click("Undo")
  expect ends(tab, 1)[0] == (450, 2478) and tab.is_checked(in_front)
}

fn shows_swoop(tab: BrowserTab) -> Bool { is_green(canvas_in(tab).color(foot_of_swoop)) }

// A copy passes each second, and takes over a tenth of one, which is how long each look waits.
fn plays_swoop(tab: BrowserTab) -> Bool {
  for _ in 0..12 {
    if shows_swoop(tab) { return true }
  }

  false
}

test "the switch changes the picture at once, and reaches a reload, a link and Play card" {
  set_time_limit(120s)
  card = over_level_crowd([swooper(:green)])
  tab = open_card(card)
  tab.type("Frame", "{lowest_frame(card)}")
  expect not shows_swoop(tab)
  tab.press_in(in_front, "space")
  expect shows_swoop(tab)
  tab.click("Undo")
  expect not shows_swoop(tab)
  tab.click("Redo")
  tab.reload()
  tab.type("Frame", "{lowest_frame(card)}")
  expect tab.is_checked(in_front) and shows_swoop(tab)

  fragment = copy_link(tab)
  friend = open_card(browser: "friend")
  friend.visit("/#{fragment}")
  friend.click("Play")
  expect plays_swoop(friend)
  friend.close()
  tab.click("Play card")
  expect plays_swoop(tab)
}
