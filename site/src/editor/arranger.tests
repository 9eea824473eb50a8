import test_tabs { BrowserTab, css, open_tab, role }
import ../helpers { open_card, open_over, selected, throw, through }

with test_tabs

test "a number on the card or a throw in the list selects it, in both places" {
  tab = open_card()
  tab.click("Guides")
  tab.click("Throw 2, 2.4 s")
  expect tab.attribute("Arrange", "aria-pressed") == "true" and selected(tab) == ["2"]
  expect tab.count(css(".guide")) == 3 and tab.is_checked("Guides")
  tab.click("Move throw 3")
  expect selected(tab) == ["3"]
  tab.press_in("Move throw 1", "enter")
  expect selected(tab) == ["1"] and tab.is_disabled("Undo")
  tab.click("Throw")
  expect tab.count(css(".guide")) == 0
}

fn select_first(tab: BrowserTab) {
  tab.click(css(".throw .pick", showing: "1.8 s"))
  expect selected(tab) == ["1"]
}

test "another thing or tool clears the selection, and so does removing a throw" {
  set_time_limit(120s)
  tab = open_card()
  errands: List<List<Text>> = [
    ["Throw", "Arrange"],
    ["Crowd line", "Arrange"],
    ["Confetti", "Caps"],
    ["New", "Sample card", "Arrange"],
    ["Remove throw 3"],
    ["Undo"],
    ["Redo"],
    ["Add", "Stars", "Caps"],
    ["Remove Caps"],
  ]

  for buttons in errands {
    select_first(tab)
    for button in buttons { tab.click(button) }

    expect selected(tab).is_empty()
  }
}

test "the selection outlasts other changes and their Undo, but not another tab's" {
  tab = open_card()
  select_first(tab)
  for button in ["Arrange", "Caps", "Night", "Undo", "Redo", "Play card", "Back to editing"] {
    tab.click(button)
  }

  expect selected(tab) == ["1"]
  open_tab("/").click("Remove throw 1")
  expect selected(tab).is_empty()
}

test "a drag that isn't on a number changes nothing" {
  tab = open_card()
  select_first(tab)
  throw(tab, 3000, 2500)
  expect tab.is_disabled("Undo") and selected(tab) == ["1"] and tab.count(css(".toast")) == 0
}

test "where numbers overlap, the selected one wins" {
  tab = open_over([], List.filled(3, through([(1000, 2400), (1500, 1000)])))
  for number in [2, 1, 3] {
    tab.click("Throw {number}, 0.0 s")

    // This fails if another is over it.
    tab.click("Move throw {number}")
    expect selected(tab) == ["{number}"]
  }
}

test "on a phone, numbers are 24 pixels wide and wholly on the card, wherever their throws start" {
  starts = [(-600, -600), (5400, 3600), (0, 3000), (4800, 0), (2400, 2400)]
  tab = open_over([], starts.map(start => through([start, (2400, 1000)])))
  tab.resize(360, 800)
  tab.click("Arrange")
  expect not tab.overflows_horizontally(css("html"))
  card = tab.bounding_box(role(:img, "The card"))
  boxes = tab.bounding_boxes(css(".handle"))
  expect boxes.size == 5
  for box in boxes {
    expect box.width >= 24.0 and box.height >= 24.0
    expect card.x <= box.x <= card.x + card.width - box.width
    expect card.y <= box.y <= card.y + card.height - box.height
  }
}
