#!/usr/bin/env -S python3 -B
"""A GIF is saved at about the same pace in the background, and with the same bytes."""
import time
from chromium import Tab, open_browser


def timed_gif(tab, meanwhile, seconds):
    began = time.monotonic()
    tab.click("Save GIF")
    meanwhile()
    return tab.browser.take_download(seconds), time.monotonic() - began


with open_browser() as browser:
    tab = Tab(browser).visit()
    in_front, took = timed_gif(tab, lambda: None, 120)

    # It's 30 seconds, unless this machine is too slow or busy for that even in front.
    behind, _ = timed_gif(tab, lambda: Tab(browser), max(30, 3 * took))
    assert tab.run("document.visibilityState") == "hidden"
    assert behind == in_front, "the GIF is different in the background"
