#!/usr/bin/env python3
"""Undo and redo change nothing on the loom when they come with no key, as a menu's do."""
from game_page import GameBrowser


def by_menu(tab, command):
    tab.call("Input.dispatchKeyEvent", type="rawKeyDown", commands=[command])


def by_script(tab, command):
    """Unlike the menu, this gives the page no chance to refuse."""
    tab.run(f"document.execCommand('{command}')")


for give in [by_menu, by_script]:
    with GameBrowser() as browser:
        tab = browser.open()

        def expect_no_change(*loom):
            tab.expect_loom(*loom)
            for command in ["undo", "redo", "undo", "undo", "redo", "redo"]:
                give(tab, command)
                assert tab.loom() == list(loom), (give.__name__, command, tab.loom())

        tab.type_on_loom("across", "b")
        tab.press("R")
        expect_no_change("BR___", "___R*", "9 of 276", "13 of 288")
        tab.type_on_loom("across", "P")
        tab.click("Skip", "WATER")
        expect_no_change("WATER*", "____", "24 of 276", "288 of 288")
