#!/usr/bin/env python3
"""A page that Back or Forward brings out of the browser's cache shows the swatch as it was left."""
from game_page import GameBrowser, button


def take_notes_and_go_back(tab):
    tab.expect_loom("_____", "___R*", "276 of 276", "13 of 288")
    tab.run("window.isCached = true")
    tab.leave_by("location = '?size=ribbon&swatch=1'")
    tab.click("BEAR", "Hint")
    tab.expect_loom("B*____", "BEAR*", "27 of 276", "13 of 288, 4 left")
    tab.run("window.isCached = true")
    tab.leave_by("history.back()")
    tab.expect("window.isCached", True)


with GameBrowser() as browser:
    tab = browser.open()
    take_notes_and_go_back(tab)
    tab.expect_loom("B*____", "BEAR*", "27 of 276", "13 of 288, 4 left")
    tab.click("DOOR")
    for way in ["location.reload()", "history.forward()"]:
        tab.leave_by(way)
        tab.expect_loom("B*____", "DOOR*", "27 of 276", "13 of 288, 4 left")
    tab.expect("window.isCached", True)

    # A page that has missed nothing takes moves again too.
    tab.leave_by("history.back()")
    tab.expect(f"{button('Start over')}?.click(); !{button('Start over')}", True)
    tab.expect_loom("_____", "___R*", "276 of 276", "13 of 288")

    # Here DOOR is pressed as the page comes back, before it has read what was saved meanwhile.
    tab = browser.open()
    tab.expect_texts(".tally", ["276 of 276", "13 of 288"])
    tab.run(f"onpagehide = () => onpageshow = () => setTimeout(() => {button('DOOR')}.click())")
    take_notes_and_go_back(tab)
    tab.expect_texts(".tally", ["27 of 276", "13 of 288, 4 left"])
    tab.leave_by("location.reload()")
    tab.expect_texts(".tally", ["27 of 276", "13 of 288, 4 left"])
