import test_tabs { BrowserTab }
import ../helpers { open_card, saved_card }

with test_tabs

fn hold(tab: BrowserTab, key: Str, repeats: Int) {
  tab.key_down(key)
  for _ in 0..repeats { tab.key_repeat(key) }

  tab.key_up(key)
}

test "holding the arrow keys on Size doesn't use up the Undo that brings back a card" {
  set_time_limit(120s)
  tab = open_card()
  tab.type("Greeting", "Mine")
  for button in ["New", "Blank card", "Replace it"] { tab.click(button) }

  tab.focus("Size")
  for _ in 0..5 {
    hold(tab, "right", 30)
    hold(tab, "left", 30)
  }

  for undos in 1..=10 {
    tab.click("Undo")
    expect tab.value("Size") == if undos % 2 == 0 { "150" } else { "181" }
    expect tab.value("Greeting") == ""
  }

  tab.click("Undo")
  expect tab.value("Greeting") == "Mine"
}

test "three separate presses on a slider are three steps" {
  tab = open_card()
  for _ in 0..3 { tab.press_in("Size", "right") }

  for size in ["152", "151", "150"] {
    tab.click("Undo")
    expect tab.value("Size") == size
  }

  expect saved_card(tab) == sample_card() and tab.is_disabled("Undo")
}
