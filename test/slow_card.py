#!/usr/bin/env -S python3 -B
"""What's drawn keeps the hand's time and shape, however slowly the card plays."""
import math
import random
import time
from chromium import Tab, open_browser, until

HOLD = "const hold = ms => { for (const end = performance.now() + ms; performance.now() < end;); };"

# Each frame that's painted takes a quarter of a second, on any machine.
SLOW_FRAMES = HOLD + """
const { drawImage } = CanvasRenderingContext2D.prototype
let isInFrame = false
CanvasRenderingContext2D.prototype.drawImage = function (...picture) {
  if (this.canvas.isConnected && !isInFrame) {
    isInFrame = true
    queueMicrotask(() => isInFrame = false)
    hold(250)
  }
  drawImage.apply(this, picture)
}
"""

# Other work holds the page up even while it's paused, as a GIF or the last change may.
OTHER_WORK = HOLD + "(function work() { hold(400); setTimeout(work, 100) })()"


# A hand gives its place after some seconds, in fractions of the surface.
def arc(seconds):
    return (1000 + 1000 * seconds) / 4800, (2400 - 1800 * seconds * (2 - seconds)) / 3000


def resting_arc(seconds):
    return arc(min(seconds, 1) + max(seconds - 3, 0))


def six_wiggles(seconds):
    return 0.5 + 0.3 * math.sin(6 * math.pi * seconds), 0.2 + 0.3 * seconds


def wandering(seed):
    a, b, c, d = (random.Random(4 * seed + i).uniform(3, 12) for i in range(4))
    return lambda seconds: (0.5 + 0.4 * math.sin(a * seconds + b), 0.5 + 0.4 * math.sin(c * seconds + d))


def send_pointer(tab, pointer, phase, x, y, timestamp):
    if pointer == "finger":
        kind = {"down": "touchStart", "move": "touchMove", "up": "touchEnd"}[phase]
        points = [] if phase == "up" else [{"x": x, "y": y}]
        tab.send("Input.dispatchTouchEvent", type=kind, touchPoints=points, timestamp=timestamp)
    else:
        kind = {"down": "mousePressed", "move": "mouseMoved", "up": "mouseReleased"}[phase]
        tab.send("Input.dispatchMouseEvent", type=kind, pointerType=pointer, button="left", x=x, y=y,
                 timestamp=timestamp)


def drag(tab, surface, hand, seconds=2, pointer="mouse"):
    """Like a real hand, this doesn't wait for the page. Returns the first thing, as it's saved."""
    box = tab.on(surface, "(it.scrollIntoView({ block: 'center' }), it.getBoundingClientRect().toJSON())")
    before, began, last = tab.saved_card(), time.time(), 125 * seconds
    for phase, i in [("down", 0), *[("move", i) for i in range(1, last + 1)], ("up", last)]:
        time.sleep(max(began + i / 125 - time.time(), 0))
        across, down = hand(i / 125)
        x, y = box["x"] + box["width"] * across, box["y"] + box["height"] * down
        send_pointer(tab, pointer, phase, round(x), round(y), began + i / 125)
    until(lambda: tab.saved_card() != before, "the drag to be saved")
    return tab.saved_card()["fountains"][0]


def expect_playing(tab):
    frame = tab.on("Frame", "it.value")
    until(lambda: tab.on("Frame", "it.value") != frame, "the card to play on")


def turns_of(path):
    steps = [b["x"] - a["x"] for a, b in zip(path, path[1:]) if a["x"] != b["x"]]
    return sum(a * b < 0 for a, b in zip(steps, steps[1:]))


with open_browser() as browser:
    tab = Tab(browser, SLOW_FRAMES).visit()
    expect_playing(tab)
    beats = drag(tab, "The card", arc)["throws"][-1]["beats"]
    assert beats == 60, f"a throw of 2 s was saved as {beats / 30:.2f} s"
    expect_playing(tab)
    flutter = drag(tab, "Flutter pad", six_wiggles)["flutter"]
    assert (len(flutter) - 1, turns_of(flutter)) == (60, 12), f"six wiggles were saved as {flutter}"
    expect_playing(tab)
    beats = drag(tab, "The card", resting_arc, seconds=4)["throws"][-1]["beats"]
    assert 62 <= beats <= 64, f"a throw of 2 s with a rest was saved as {beats / 30:.2f} s"

    # A browser that doesn't list the moves that it has merged can still throw.
    tab.run("delete PointerEvent.prototype.getCoalescedEvents")
    path = drag(tab, "The card", arc)["throws"][-1]["path"]
    assert abs(path[0]["x"] - 1000) <= 15 and abs(path[-1]["x"] - 3000) <= 15, path


def card_drawn_with(setup, is_playing):
    with open_browser() as browser:
        tab = Tab(browser, setup).visit()
        if not is_playing:
            tab.click("Pause")
        drags = [("The card", "mouse"), ("The card", "finger"), ("Drawing pad", "pen"), ("Flutter pad", "finger")]
        for seed, (surface, pointer) in enumerate(drags):
            drag(tab, surface, wandering(seed), seconds=1, pointer=pointer)
        tab.run("[...document.querySelectorAll('button')].find(it => it.textContent == 'Crowd line').click()")
        drag(tab, "The card", wandering(len(drags)), seconds=1)
        return tab.saved_card()


# The browser blurs an event's time by a tenth of a millisecond, which can move a spot a little.
def are_alike(a, b, field=""):
    if isinstance(a, dict):
        return all(are_alike(a[key], b[key], key) for key in a)
    if isinstance(a, list):
        return len(a) == len(b) and all(map(are_alike, a, b))
    return abs(a - b) <= 5 if field in ("x", "y") else a == b


# Whatever is drawn, with whatever pointer, and whatever holds the page up, the card is the same.
at_ease = card_drawn_with("", is_playing=False)
assert are_alike(card_drawn_with(SLOW_FRAMES, is_playing=True), at_ease), "slow frames changed a drag"
assert are_alike(card_drawn_with(OTHER_WORK, is_playing=False), at_ease), "other work changed a drag"
