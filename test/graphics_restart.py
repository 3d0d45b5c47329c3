#!/usr/bin/env python3
"""Every picture comes back after the browser's graphics restart, and nothing else changes."""
import time

from game_page import GameBrowser

# Canvases are drawn by a GPU that runs in software, and go back to it however often it crashes.
GPU = [
    "--enable-gpu",
    "--use-angle=swiftshader",
    "--enable-unsafe-swiftshader",
    "--enable-gpu-rasterization",
    "--ignore-gpu-blocklist",
    "--disable-gpu-process-crash-limit",
]

# A checksum of each canvas on the page, or 0 for one that's blank.
PICTURES = """[...document.querySelectorAll('canvas')].map(canvas => {
    const pen = new OffscreenCanvas(canvas.width, canvas.height)
        .getContext('2d', {willReadFrequently: true})
    pen.drawImage(canvas, 0, 0)
    return new Uint32Array(pen.getImageData(0, 0, canvas.width, canvas.height).data.buffer)
        .reduce((sum, pixel) => (Math.imul(sum, 31) + pixel) >>> 0, 0)
})"""


def finished_pictures(tab, count):
    tab.expect(f"{PICTURES}.filter(Boolean).length", count)
    time.sleep(2)  # A cloth takes a second and a half to weave.
    pictures = None
    while pictures != (pictures := tab.run(PICTURES)):
        time.sleep(0.5)
    return pictures


def restart_graphics(tab):
    tab.run("window.wasLost = false; addEventListener('contextlost', () => wasLost = true, true)")
    tab.browser.call("Browser.crashGpuProcess")
    tab.expect("wasLost", True)


def expect_pictures_to_come_back(tab, count):
    pictures, text = finished_pictures(tab, count), tab.run("document.body.textContent")
    restart_graphics(tab)
    tab.expect(PICTURES, pictures)
    tab.expect("document.body.textContent", text)


with GameBrowser(*GPU) as browser:
    tab = browser.open()
    tab.click("BRIDE", "BEER", "Weave it")
    tab.expect_texts(".verdict", ["A perfect match! BRIDE × BEER weaves this swatch."])
    expect_pictures_to_come_back(tab, 2)
    for room in ["Free loom", "Chest"]:
        tab.click(room)
        expect_pictures_to_come_back(tab, 1)
    tab.run("document.querySelector('.sample').click()")
    expect_pictures_to_come_back(tab, 2)
    tab.expect_texts(".sample", ["BRIDE × BEER★ Solved Ribbon No. 1"])

    # The rules have a picture too, and what's behind them has already come back once.
    tab.click("Close", "Puzzle")
    tab.click_icon("How to play")
    for _ in range(2):
        expect_pictures_to_come_back(tab, 3)
    tab.click("Got it")

    # The graphics restart in the middle of a weaving, and the loom changes before they're back.
    pictures = finished_pictures(tab, 2)
    tab.click("DOOR", "Weave it", "BEER", "Weave it", "DOOR")
    restart_graphics(tab)
    tab.click("BEER")
    finished_pictures(tab, 2)
    tab.expect(PICTURES, pictures)
