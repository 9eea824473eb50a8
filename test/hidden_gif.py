#!/usr/bin/env -S python3 -B
"""A GIF is saved at about the same pace in the background, and with the same bytes."""
import time
from chromium import Tab, open_browser, until

# A browser may put off a hidden tab's timers for as long as it likes, so here they never come.
NO_HIDDEN_TIMERS = """
for (const name of ["setTimeout", "setInterval", "requestAnimationFrame", "requestIdleCallback"]) {
  const start = window[name].bind(window)
  window[name] = (run, ...rest) => start((...given) => document.hidden || run(...given), ...rest)
}
"""


def timed_gif(tab, meanwhile, seconds):
    began = time.monotonic()
    tab.click("Save GIF")
    meanwhile()
    return tab.browser.take_download(seconds), time.monotonic() - began


with open_browser() as browser:
    tab = Tab(browser).visit()
    in_front, took = timed_gif(tab, lambda: None, 120)

    # It's 30 seconds, unless this machine is too slow or busy for that even in front.
    behind, _ = timed_gif(tab, lambda: Tab(browser), max(30, 3 * took))
    assert tab.run("document.visibilityState") == "hidden"
    assert behind == in_front, "the GIF is different in the background"

    # No part of the work waits on a timer or a frame, whenever the tab is left. Until then, the
    # page shows its progress and takes changes.
    for percent in [0, 25]:
        def edit_and_leave():
            until(lambda: tab.gif_percent() >= percent, f"{percent}%")
            tab.click("Night")
            assert tab.saved_card()["sky"] == "night" and tab.on("Cancel the GIF", "it != null")
            tab.click("Sunset")
            Tab(browser)

        tab = Tab(browser, NO_HIDDEN_TIMERS).visit()
        behind, _ = timed_gif(tab, edit_and_leave, max(30, 3 * took))
        assert behind == in_front, f"the GIF is different if its tab is left at {percent}%"
        tab.call("Page.close")
