#!/usr/bin/env -S python3 -B
"""The whole card comes back by itself after the browser's graphics restart."""
from chromium import Tab, open_browser, until

SETUP = """
addEventListener("contextrestored", () => window.isRestored = true, true)
navigator.clipboard.writeText = async link => { window.link = link }

// On a GPU, some canvases can be lost while others aren't, and a GIF's pen may never say so.
const { getContext } = HTMLCanvasElement.prototype
window.pens = []
HTMLCanvasElement.prototype.getContext = function (...kind) {
  pens.push(getContext.apply(this, kind))
  return pens.at(-1)
}
window.wipeAllButLast = () => pens.slice(0, -1).forEach(pen => pen.reset())
window.lose = pen => (pen.reset(), pen.canvas.dispatchEvent(new Event("contextrestored")))
"""


def picture(tab):
    return tab.run("document.querySelector('canvas').toDataURL()")


def restart_graphics(tab):
    tab.run("window.isRestored = false")
    tab.browser.call("Browser.crashGpuProcess")
    until(lambda: tab.run("isRestored"), "the browser to give the canvas back")
    next_frames(tab)


def next_frames(tab):
    tab.run("(async () => { for (let i = 0; i < 5; i++) await new Promise(requestAnimationFrame) })()")


# A card is painted from nothing when its size changes.
def fresh_picture(tab):
    tab.call("Emulation.setDeviceMetricsOverride", width=700, height=700, deviceScaleFactor=1, mobile=False)
    next_frames(tab)
    tab.call("Emulation.clearDeviceMetricsOverride")
    next_frames(tab)
    return picture(tab)


def open_editor(browser):
    return Tab(browser, SETUP).visit()


def open_preview(browser):
    tab = open_editor(browser)
    tab.click("Play card")
    return tab


def open_link(browser):
    editor = open_editor(browser)
    editor.click("Copy link")
    link = until(lambda: editor.run("window.link"), "the link")
    editor.call("Page.close")
    return Tab(browser, SETUP).visit(link[link.index("#"):])


def expect_playing_whole(tab, where):
    first = picture(tab)
    until(lambda: picture(tab) != first, f"the card to play on in {where}")
    tab.click("Pause")
    next_frames(tab)
    assert picture(tab) == fresh_picture(tab), f"the playing card isn't whole in {where}"


with open_browser("--disable-gpu-process-crash-limit") as browser:
    tab = open_editor(browser)
    tab.slide("Frame", 100)
    next_frames(tab)
    before = picture(tab)
    restart_graphics(tab)
    assert picture(tab) == before, "the paused card didn't come back"

    # It's the same if just one canvas is lost. After the screen, the sample has 14 that are new
    # each time: its sky, its words, and two things in six colors.
    for index in [0, *range(-14, 0)]:
        tab.run(f"lose(pens.at({index}))")
        for frame in [101, 100]:
            tab.slide("Frame", frame)
            next_frames(tab)
        assert picture(tab) == before, f"the card didn't get over losing canvas {index}"
    tab.call("Page.close")

    # Wherever the card is painted, and however often it's lost, it's as if it never had been.
    for where, open_card in [("the editor", open_editor), ("Play card", open_preview), ("a link", open_link)]:
        tab = open_card(browser)
        next_frames(tab)
        restart_graphics(tab)
        expect_playing_whole(tab, where)
        before = picture(tab)
        restart_graphics(tab)
        assert picture(tab) == before, f"the paused card didn't come back in {where}"
        tab.call("Page.close")

    # So is a GIF, even if its tab is in the background.
    tab = open_editor(browser)
    tab.click("Save GIF")
    undisturbed = browser.take_download()
    for mishap in ["a silent wipe", "a restart", "a restart in the background"]:
        tab.click("Save GIF")
        until(lambda: tab.gif_percent() >= 10, "the GIF to get going")
        if mishap == "a restart in the background":
            Tab(browser)
        if mishap == "a silent wipe":
            tab.run("wipeAllButLast()")
        else:
            browser.call("Browser.crashGpuProcess")
        assert browser.take_download() == undisturbed, f"{mishap} spoiled the GIF"
