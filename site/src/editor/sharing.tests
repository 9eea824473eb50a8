import test_tabs { BrowserTab, TestColor, becomes_true, css, role, wait }
import ../gif/lzw { expand }
import ../helpers { has_toast, in_front, open_card, saved_card }
import ../paint/probes {
  Canvas, canvas_in, gap, is_green, lowest_frame, middle_of_green, rising_discs, swooper,
}
import ../rules/card { Fountain }
import ../rules/launch { show_of }
import ../rules/shapes { level, over_level_crowd }
import ../rules/space { Spot }
import ../rules/stock { sample_card }
import ../rules/throw { Throw }

with test_tabs

data Frame { hundredths: Int, transparent: u8, packed: List<u8> }

// The frames begin after the header, the colors and the looping extension.
fn frames_of(gif: [u8]) -> List<Frame> {
  var frames = List<Frame>(), at = 13 + 768 + 19
  while gif[at] == 0x21 {
    // Each has a transparent color, is left in place for the next, and covers the whole picture.
    expect gif[at + 1..at + 4] == [0xf9, 4, 0b101]
    expect gif[at + 8..at + 19] == [0x2c, 0, 0, 0, 0, 0xd0, 2, 0xc2, 1, 0, 8]
    hundredths = gif.le16(at + 4) else panic("it's cut short")
    var frame = Frame { hundredths, transparent: gif[at + 6], packed: [] }
    at += 19
    while gif[at] > 0 {
      frame.packed.extend(gif[at + 1..at + 1 + gif[at]])
      at += 1 + Int(gif[at])
    }

    frames.push(frame)
    at += 1
  }

  expect gif[at..] == [0x3b]
  frames
}

test "a GIF has one whole loop, and repeats forever" {
  set_time_limit(120s)
  tab = open_card(Card { ..sample_card(), seconds: 2 })
  tab.click("Save GIF")

  // This comes too late to be in it.
  tab.type("Loop", "3")
  expect becomes_true(60s, () => tab.downloads().size == 1)
  gif = copy tab.downloads()[0].body
  expect gif.starts_with("GIF89a") and gif.le16(6) == 720 and gif.le16(8) == 450
  expect gif.contains(concat(["NETSCAPE2.0", [u8(3), 1, 0, 0]]))
  frames = frames_of(gif)
  expect frames.size == 60 and frames.sum(frame => frame.hundredths) == 200

  // The first frame is all there, and a later one has only what moved.
  (first, last) = (expand(frames[0].packed), expand(frames[59].packed))
  expect first.size == 720 * 450 and not first.has(255)
  expect last.size == 720 * 450 and 1000 < last.count(pixel => pixel != 255) < 720 * 450 / 3
}

test "a double click begins a GIF, and one that's canceled isn't saved" {
  tab = open_card()
  tab.double_click("Save GIF")
  tab.click("Cancel the GIF")
  wait(5s)
  expect tab.downloads().is_empty() and tab.is_visible("Save GIF")
}

// The pictures that a viewer shows, each of which is laid over the one before.
data Film { colors: List<u8>, pictures: List<List<u8>> }

fn film_from(tab: BrowserTab) -> Film {
  tab.click("Save GIF")
  expect becomes_true(60s, () => tab.downloads().size == 1)
  gif = copy tab.downloads()[0].body
  var pictures = List<List<u8>>(), shown = List.filled(720 * 450, u8(0))
  for frame in frames_of(gif) {
    for i, index in expand(frame.packed) {
      if index != frame.transparent { shown[i] = index }
    }

    pictures.push(shown)
  }

  Film { colors: gif[13..13 + 768], pictures }
}

fn Film.pixel(self, picture: Int, x: Int, y: Int) -> TestColor {
  at = 3 * Int(@pictures[picture][720 * y + x])
  TestColor { r: @colors[at], g: @colors[at + 1], b: @colors[at + 2], a: 255 }
}

// Opens the card in a window that makes it just the size of its GIF.
fn open_at_gif_size(card: Card) -> Canvas {
  tab = open_card(card)
  tab.resize(1160, 800)
  canvas = canvas_in(tab)
  expect (canvas.width, canvas.height) == (720, 450)
  canvas
}

fn Film.change(self, from: Int, to: Int, rows: (Int, Int)) -> Int {
  var total = 0
  for y in rows.0..rows.1 {
    for x in 0..720 { total += gap(@pixel(from, x, y), @pixel(to, x, y)) }
  }

  total
}

test "a GIF's pictures are the card's, and it changes as much across its seam as anywhere" {
  set_time_limit(120s)
  canvas = open_at_gif_size(Card { ..sample_card(), seconds: 2 })
  film = film_from(canvas.tab)
  for picture in [0, 31, 59] {
    canvas.go_to(2 * picture)
    gaps = List.filled_by(1200, i => {
      (x, y) = (i * 277 % 720, i * 450 / 1200)
      gap(film.pixel(picture, x, y), canvas.pixel(x, y))
    })

    // A GIF has only 255 colors, so each is a little off. A gap adds up the three channels.
    expect gaps.all(it => it <= 45) and gaps.sum() <= 8 * gaps.size
  }

  // The sky is looked at apart from the crowd, whose moves are far smaller.
  for rows in [(0, 320), (320, 450)] {
    usual = (film.change(58, 59, rows) + film.change(0, 1, rows)) / 2
    expect usual * 4 / 5 < film.change(59, 0, rows) < usual * 5 / 4

    // Even one skipped picture would have been too much.
    expect film.change(58, 0, rows) > usual * 5 / 4
  }
}

test "a copy in a GIF keeps its pace from the last pictures into the first" {
  set_time_limit(120s)
  film = film_from(open_card(rising_discs()))
  for (picture, y) in [(58, 1920), (59, 1800), (0, 1680), (1, 1560)] {
    line = List.filled_by(450, row => film.pixel(picture, 360, row))
    expect (middle_of_green(line) - y).abs() <= 7
  }
}

test "a thing that's only in sight for a moment keeps its color in a GIF" {
  set_time_limit(120s)
  var card = rising_discs()
  card.seconds = 3
  card.fountains.insert(0, Fountain { name: "Nothing" })
  card.fountains[1].speed = 150
  card.fountains[1].throws = [
    Throw(List.filled_by(11, beat => Spot { x: 2400, y: 2400 - 200 * beat })),
  ]

  // It's out of the air at each whole second, and so at each third of the loop.
  show = show_of(card)
  expect [0, 60, 120].all(frame => show.frame(frame).is_empty())
  frame = (show.flights[0].launch + 12) / 2 * 2
  at = show.spot_of(show.frame(frame)[0])
  film = film_from(open_card(card))
  green = TestColor { r: 0x30, g: 0xa4, b: 0x6c, a: 255 }
  expect gap(film.pixel(frame / 2, at.x * 720 / 4800, at.y * 450 / 3000), green) <= 12
}

test "a GIF has a throw's new place and time, launches near it, and has no band" {
  set_time_limit(120s)
  tab = open_card(Card { ..rising_discs(), crowd_line: level(2400) })
  tab.click(css(".pick"))
  for _ in 0..20 { tab.press("left") }

  tab.type("Time", "10")
  tab.click("Near my throws")
  tab.type("Distance", "0")
  film = film_from(tab)

  // A disc rises from x = 1400, and by 50 in a frame, which is 100 in a picture.
  heights = [0, 1, 5].map(
    picture => middle_of_green(List.filled_by(450, row => film.pixel(picture, 210, row)))
  )
  expect (heights[0] - heights[1] - 100).abs() <= 7 and (heights[0] - heights[2] - 500).abs() <= 7

  // The same card makes the same GIF with its guides put away.
  plain = open_card(saved_card(tab), browser: "friend")
  plain.click("Guides")
  expect film_from(plain) == film
}

test "a GIF has a swoop over the people, just if its thing is in front of them" {
  set_time_limit(120s)
  is_in_front = each(false, true)
  card = over_level_crowd([swooper(:green)])
  tab = open_card(card)
  if is_in_front { tab.click(in_front) }

  // The foot of the swoop is at (2400, 2700) on the card.
  expect is_green(film_from(tab).pixel(lowest_frame(card) / 2, 360, 405)) == is_in_front
}

type RefusingCopier {}

RefusingCopier is Copier {
  fn put(self, _text: Str) -> Copier.put { :refused }
}

fn card_in_dialog(tab: BrowserTab) -> link.Contents {
  (page, fragment) = tab.value(css("dialog input")).cut('#')
  expect page.starts_with("http") and page.ends_with("/")
  link.contents_of(fragment else "")
}

test "a link that the clipboard refuses is shown, to copy by hand" with Copier = RefusingCopier {} {
  tab = open_card()
  expect not tab.is_visible(role(:dialog, "Link"))
  tab.click("Copy link")
  expect tab.has_text(role(:dialog, "Link"), "This browser wouldn't copy the link")
  expect card_in_dialog(tab) == :card(sample_card())
  expect tab.is_focused(css("dialog input")) and not has_toast(tab, "Link copied")
  tab.click("Done")
  expect not tab.is_visible(role(:dialog, "Link"))

  // The next link has the card as it is by then.
  tab.click("Night")
  tab.click("Copy link")
  expect card_in_dialog(tab) == :card(Card { ..sample_card(), sky: :night })
  tab.press("escape")
  expect not tab.is_visible(role(:dialog, "Link")) and tab.is_focused("Copy link")
}

test "a link that's copied needs no dialog" {
  tab = open_card()
  tab.click("Copy link")
  expect has_toast(tab, "Link copied") and not tab.is_visible(role(:dialog, "Link"))
}
