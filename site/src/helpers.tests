// What the page tests share.
import json
import test_tabs { BrowserTab, css, open_blank_tab, role, wait }
import ./editor/guides { stream_color }
import ./rules/card { Card, CrowdLine, Fountain, Throws }
import ./rules/gesture { Gesture }
import ./rules/throw { Throw }

// Opens the page paused, and with few frames a second, which makes a test much quicker.
pub fn open_card(card: Card? = none, browser: Str = "tab") -> BrowserTab {
  tab = open_blank_tab(browser: browser)
  tab.set_reduced_motion(true)
  if card is some(given) { tab.store(:local, "card", json.encode(given)) }
  tab.visit("/")
  tab.set_frame_rate(10)
  tab
}

pub fn open_over(crowd_line: CrowdLine, paths: [Gesture], is_in_front: Bool = false) -> BrowserTab {
  throws: Throws = paths.map(path => Throw(path))
  open_card(Card { crowd_line, fountains: [Fountain { name: "Caps", throws, is_in_front }] })
}

// Presses Copy link, and gives what comes after the link's #.
pub fn copy_link(tab: BrowserTab) -> Text {
  tab.click("Copy link")
  link = tab.copied() else panic("nothing was copied")
  link.cut('#').1 else panic("the link has no card")
}

pub fn saved_card(tab: BrowserTab) -> Card {
  json.decode<Card>(tab.stored(:local, "card") else panic("no card has been saved"))
}

// Presses at the first corner of a surface, and moves to each of the others a tenth of a second
// after the one before. The pointer stays down.
pub fn begin_drag(tab: BrowserTab, surface: Str, corners: [(Int, Int)]) {
  for i, (x, y) in corners {
    if i > 0 { wait(100ms) }
    tab.point_at(role(:img, surface), F64(x), F64(y))
    if i == 0 { tab.pointer_down() }
  }
}

pub fn drag(tab: BrowserTab, surface: Str, corners: [(Int, Int)]) {
  begin_drag(tab, surface, corners)
  tab.pointer_up()
}

// Throws in an arc that takes 0.6 seconds.
pub fn throw(tab: BrowserTab, from: Int, to: Int) {
  heights = [2450, 1700, 1200, 1000, 1200, 1700, 2450]
  drag(tab, "The card", List.filled_by(7, i => (from + (to - from) * i / 6, heights[i])))
}

pub fn streams(tab: BrowserTab) -> List<Text> { tab.texts(css(".streams li")) }

// The part of a CSS selector that picks out what has a stream's color.
pub fn in_color_of(stream: Int) -> Text { "[style*='{stream_color(stream)}']" }

pub const hidden_message =
  "That throw stays behind the crowd or off the card, so its copies may never be seen."

pub const in_front = "In front of the crowd"

pub fn has_toast(tab: BrowserTab, text: Str) -> Bool { tab.count(css(".toast"), showing: text) > 0 }

// The numbers of the throws that the list marks as hidden.
pub fn marked(tab: BrowserTab) -> List<Text> {
  tab.texts(css(".throw", showing: "hidden")).map(text => Text(text.cut(' ').0))
}

// The numbers of the selected throws, on which the list, the card and the guides have to agree.
pub fn selected(tab: BrowserTab) -> List<Text> {
  numbers = tab.texts(css(".pick[aria-pressed=true] b"))
  expect tab.texts(css(".handle[aria-pressed=true]")) == numbers
  expect tab.count(css(".guide.selected")) == numbers.size
  numbers
}

// Where a saved throw of the first thing starts and ends.
pub fn ends(tab: BrowserTab, number: Int) -> List<(Int, Int)> {
  path = saved_card(tab).fountains[0].throws[number - 1].path
  [path[0], path[path.size - 1]].map(spot => (spot.x, spot.y))
}
