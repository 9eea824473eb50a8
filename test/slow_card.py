#!/usr/bin/env -S python3 -B
"""What's drawn keeps the hand's time and shape, however slowly the card plays."""
import math
import time
from chromium import Tab, open_browser, until

# Each frame that's painted takes a quarter of a second, on any machine.
SLOW_FRAMES = """
const hold = ms => { for (const end = performance.now() + ms; performance.now() < end;); }
const { drawImage } = CanvasRenderingContext2D.prototype
let isInFrame = false
CanvasRenderingContext2D.prototype.drawImage = function (...picture) {
  if (this.canvas.isConnected && !isInFrame) {
    isInFrame = true
    queueMicrotask(() => isInFrame = false)
    hold(250)
  }
  drawImage.apply(this, picture)
}
"""


# A hand gives its place after some seconds, in fractions of the surface.
def arc(seconds):
    return (1000 + 1000 * seconds) / 4800, (2400 - 1800 * seconds * (2 - seconds)) / 3000


def resting_arc(seconds):
    return arc(min(seconds, 1) + max(seconds - 3, 0))


def six_wiggles(seconds):
    return 0.5 + 0.3 * math.sin(6 * math.pi * seconds), 0.2 + 0.3 * seconds


def drag(tab, surface, hand, seconds=2):
    """Like a real hand, this doesn't wait for the page. Returns the first thing, as it's saved."""
    box = tab.on(surface, "(it.scrollIntoView({ block: 'center' }), it.getBoundingClientRect().toJSON())")
    before, began, last = tab.saved_card(), time.time(), 125 * seconds
    steps = [("mousePressed", 0), *[("mouseMoved", i) for i in range(1, last + 1)], ("mouseReleased", last)]
    for kind, i in steps:
        time.sleep(max(began + i / 125 - time.time(), 0))
        across, down = hand(i / 125)
        tab.browser.send(
            "Input.dispatchMouseEvent", tab.session, type=kind, button="left", timestamp=began + i / 125,
            x=box["x"] + box["width"] * across, y=box["y"] + box["height"] * down,
        )
    until(lambda: tab.saved_card() != before, "the drag to be saved")
    return tab.saved_card()["fountains"][0]


def expect_playing(tab):
    frame = tab.on("Frame", "it.value")
    until(lambda: tab.on("Frame", "it.value") != frame, "the card to play on")


def turns_of(path):
    steps = [b["x"] - a["x"] for a, b in zip(path, path[1:]) if a["x"] != b["x"]]
    return sum(a * b < 0 for a, b in zip(steps, steps[1:]))


with open_browser() as browser:
    tab = Tab(browser, SLOW_FRAMES).visit()
    expect_playing(tab)
    beats = drag(tab, "The card", arc)["throws"][-1]["beats"]
    assert beats == 60, f"a throw of 2 s was saved as {beats / 30:.2f} s"
    expect_playing(tab)
    flutter = drag(tab, "Flutter pad", six_wiggles)["flutter"]
    assert (len(flutter) - 1, turns_of(flutter)) == (60, 12), f"six wiggles were saved as {flutter}"
    expect_playing(tab)
    beats = drag(tab, "The card", resting_arc, seconds=4)["throws"][-1]["beats"]
    assert 62 <= beats <= 64, f"a throw of 2 s with a rest was saved as {beats / 30:.2f} s"
