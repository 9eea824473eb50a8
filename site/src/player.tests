import test_tabs { css, open_tab, wait }

with test_tabs

test "the card plays by itself, and stays still while it's paused" {
  tab = open_tab("/")
  tab.set_frame_rate(10)
  tab.click("Pause")
  tab.type("Frame", "0")
  wait(1s)
  expect tab.texts(css(".frame-number")) == ["Frame 1 of 300"]
  tab.click("Play")
  wait(2s)
  tab.click("Pause")
  expect tab.value("Frame").to_int() is some(frame) and 105 <= frame <= 120
}

test "stepping on from the last frame gives the first, and back again" {
  tab = open_tab("/")
  tab.type("Frame", "299")
  tab.click("Next frame")
  expect tab.texts(css(".frame-number")) == ["Frame 1 of 300"]
  tab.click("Previous frame")
  expect tab.texts(css(".frame-number")) == ["Frame 300 of 300"]
}
