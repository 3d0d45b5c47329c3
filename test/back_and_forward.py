#!/usr/bin/env python3
"""A page that Back or Forward brings out of the browser's cache shows the swatch as it was left."""
from game_page import GameBrowser, button


def take_notes_and_go_back(tab):
    tab.expect_loom("_____", "___R*", "276 of 276", "13 of 288")
    tab.run("window.isCached = true")
    tab.leave_by("location = '?size=ribbon&swatch=1'")
    tab.click("BEAR", "Hint")
    tab.expect_loom("B*____", "BEAR*", "27 of 276", "13 of 288, 4 left")
    tab.run("window.isCached = true")
    tab.leave_by("history.back()")
    tab.expect("window.isCached", True)


def start_over_once_moves_are_taken(tab):
    tab.expect(f"{button('Start over')}?.click(); !{button('Start over')}", True)


with GameBrowser() as browser:
    tab = browser.open()
    take_notes_and_go_back(tab)
    tab.expect_loom("B*____", "BEAR*", "27 of 276", "13 of 288, 4 left")
    tab.click("DOOR")
    for way in ["location.reload()", "history.forward()"]:
        tab.leave_by(way)
        tab.expect_loom("B*____", "DOOR*", "27 of 276", "13 of 288, 4 left")
    tab.expect("window.isCached", True)

    # A page that has missed nothing takes moves again too.
    tab.leave_by("history.back()")
    start_over_once_moves_are_taken(tab)
    tab.expect_loom("_____", "___R*", "276 of 276", "13 of 288")

    # Here DOOR is pressed as the page comes back, before it has read what was saved meanwhile.
    tab = browser.open()
    tab.expect_texts(".tally", ["276 of 276", "13 of 288"])
    tab.run(f"onpagehide = () => onpageshow = () => setTimeout(() => {button('DOOR')}.click())")
    take_notes_and_go_back(tab)
    tab.expect_texts(".tally", ["27 of 276", "13 of 288, 4 left"])
    tab.leave_by("location.reload()")
    tab.expect_texts(".tally", ["27 of 276", "13 of 288, 4 left"])

# A win that the cached page missed is there too, with its cloth but without its verdict.
with GameBrowser() as browser:
    tab = browser.open()
    tab.expect_texts("option:checked", ["No. 1"])
    tab.run("window.isCached = true")
    tab.leave_by("location = '?size=ribbon&swatch=1'")
    tab.click("BRIDE", "BEER", "Weave it")
    tab.leave_by("history.back()")
    tab.expect("window.isCached", True)
    tab.expect_loom("BRIDE", "BEER*", "276 of 276", "13 of 288")
    tab.expect_texts(".verdict", ["Every square fits. Weave it!"])
    tab.expect_texts("option:checked", ["No. 1 ✓"])
    tab.expect_chest("BRIDE × BEER★ Solved Ribbon No. 1")

# A page whose own move couldn't be saved differs from its save, and still takes moves again. The
# browser would ask before such a page is left, so it's only told that it has been away.
with GameBrowser() as browser:
    tab = browser.open()
    tab.wait_for_button("BEAR")
    tab.run("IDBObjectStore.prototype.put = () => { throw new Error('storage is full') }")
    tab.click("BEAR")
    tab.expect_loom("_____", "BEAR*", "276 of 276", "13 of 288, 4 left")
    tab.run("dispatchEvent(new Event('pagehide'))")
    tab.click("Hint")
    tab.expect_loom("_____", "BEAR*", "276 of 276", "13 of 288, 4 left")
    tab.run("dispatchEvent(new Event('pageshow'))")
    start_over_once_moves_are_taken(tab)
