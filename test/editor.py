#!/usr/bin/env -S python3 -B
"""Drags that change nothing, and the colors of streams. A page test can't hold the right button, leave
the window or read a computed style."""
import json
from chromium import Tab, open_browser, until


def open_paused_sample(browser):
    tab = Tab(browser, "localStorage.clear()").visit()
    tab.click("Pause")
    return tab


def open_sample_with_throws(browser, paths):
    tab = open_paused_sample(browser)
    tab.click("Remove throw 1")
    card = tab.saved_card()
    card["fountains"][0]["throws"] = [{"path": [{"x": x, "y": y} for x, y in path], "beats": 30} for path in paths]
    return Tab(browser, f"localStorage.card = JSON.stringify({json.dumps(card)})").visit()


def press(tab, text):
    tab.run(f"[...document.querySelectorAll('button')].find(it => it.textContent == '{text}').click()")


def drag(tab, start, end, button="left", meanwhile=lambda: None):
    box = tab.on("The card", "it.getBoundingClientRect().toJSON()")

    def mouse(kind, x, y):
        tab.call("Input.dispatchMouseEvent", type=kind, button=button,
                 x=box["x"] + box["width"] * x / 4800, y=box["y"] + box["height"] * y / 3000)

    mouse("mousePressed", *start)
    mouse("mouseMoved", *end)
    meanwhile()
    mouse("mouseReleased", *end)


def leave_and_return(tab):
    other = Tab(tab.browser)
    until(lambda: not tab.run("document.hasFocus()"), "the window to lose the focus")
    other.call("Page.close")
    tab.call("Page.bringToFront")


def expect_unchanged(tab, by):
    assert tab.saved_card() is None and tab.on("Undo", "it.disabled"), f"{by} changed the card"
    assert not tab.run("document.querySelector('.toast')?.textContent"), f"{by} had a message"


def colors(tab, selector, part):
    return tab.run(f"[...document.querySelectorAll('{selector}')].map(it => getComputedStyle(it).{part})")


with open_browser() as browser:
    # In Arrange, the drag starts on throw 1's number.
    for tool, start in [("Throw", (1000, 2400)), ("Arrange", (450, 2478))]:
        tab = open_paused_sample(browser)
        press(tab, tool)
        drag(tab, start, (1500, 1000), meanwhile=lambda: leave_and_return(tab))
        expect_unchanged(tab, f"leaving the window in {tool}")
        drag(tab, start, (1500, 1000), button="right")
        expect_unchanged(tab, f"the right button in {tool}")
        drag(tab, start, (1500, 1000))
        assert tab.saved_card(), f"the same drag does nothing in {tool} anyway"
        tab.call("Page.close")

    tab = open_sample_with_throws(browser, [
        [(1000, 2400), (2000, 1000)], [(3800, 2400), (2800, 1000)], [(2400, 0), (2400, 1500)],
        [(0, 900), (2000, 900)], [(4800, 900), (2800, 900)],
    ])
    press(tab, "Near my throws")
    press(tab, "Arrange")
    boxes = colors(tab, ".streams li", "borderLeftColor")
    assert len(boxes) == 5 and len(set(boxes[:4])) == 4 and boxes[4] == boxes[0], boxes
    for selector, part in [(".guide", "fill"), (".band", "fill"), (".handle", "backgroundColor"),
                           (".pick b", "backgroundColor")]:
        assert colors(tab, selector, part) == boxes, f"a {selector} isn't in its stream's color"
