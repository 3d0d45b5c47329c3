#!/usr/bin/env python3
"""Undo and redo change nothing on the loom when they come with no key, as a menu's do."""
import os
import tempfile

from chromium import LOOM, Browser, serve


def by_menu(tab, command):
    tab.call("Input.dispatchKeyEvent", type="rawKeyDown", commands=[command])


def by_script(tab, command):
    """Unlike the menu, this gives the page no chance to refuse."""
    tab.run(f"document.execCommand('{command}')")


site = serve(os.environ["SITE"])
for give in [by_menu, by_script]:
    folder = tempfile.TemporaryDirectory(ignore_cleanup_errors=True)
    with folder as profile, Browser(profile) as browser:
        tab = browser.open(site)

        def expect_no_change(*loom):
            tab.expect_loom(*loom)
            for command in ["undo", "redo", "undo", "undo", "redo", "redo"]:
                give(tab, command)
                assert tab.run(LOOM) == list(loom), (give.__name__, command, tab.run(LOOM))

        tab.type("#box-across-0", "b")
        tab.press("R")
        expect_no_change("BR___", "___R*", "9 of 276", "13 of 288")
        tab.type("#box-across-0", "P")
        for label in ["Skip", "WATER"]:
            tab.click(label)
        expect_no_change("WATER*", "____", "24 of 276", "288 of 288")
