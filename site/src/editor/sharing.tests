import test_tabs { becomes_true, wait }
import ../gif/lzw { expand }
import ../helpers { open_card }
import ../rules/stock { sample_card }

with test_tabs

data Frame { hundredths: Int, packed: List<u8> }

// The frames begin after the header, the colors and the looping extension.
fn frames_of(gif: [u8]) -> List<Frame> {
  var frames = List<Frame>(), at = 13 + 768 + 19
  while gif[at] == 0x21 {
    var frame = Frame { hundredths: gif.le16(at + 4) else panic("it's cut short"), packed: [] }
    at += 19
    while gif[at] > 0 {
      frame.packed.extend(gif[at + 1..at + 1 + gif[at]])
      at += 1 + Int(gif[at])
    }

    frames.push(frame)
    at += 1
  }

  expect gif[at..] == [0x3b]
  frames
}

test "a GIF has one whole loop, and repeats forever" {
  set_time_limit(120s)
  tab = open_card(Card { ..sample_card(), seconds: 2 })
  tab.click("Save GIF")

  // This comes too late to be in it.
  tab.type("Loop", "3")
  expect becomes_true(60s, () => tab.downloads().size == 1)
  gif = copy tab.downloads()[0].body
  expect gif.starts_with("GIF89a") and gif.le16(6) == 720 and gif.le16(8) == 450
  expect gif.contains(concat(["NETSCAPE2.0", [u8(3), 1, 0, 0]]))
  frames = frames_of(gif)
  expect frames.size == 60 and frames.sum(frame => frame.hundredths) == 200

  // The first frame is all there, and a later one has only what moved.
  (first, last) = (expand(frames[0].packed), expand(frames[59].packed))
  expect first.size == 720 * 450 and not first.has(255)
  expect last.size == 720 * 450 and 1000 < last.count(pixel => pixel != 255) < 720 * 450 / 3
}

test "a double click begins a GIF, and one that's canceled isn't saved" {
  tab = open_card()
  tab.double_click("Save GIF")
  tab.click("Cancel the GIF")
  wait(5s)
  expect tab.downloads().is_empty() and tab.is_visible("Save GIF")
}
