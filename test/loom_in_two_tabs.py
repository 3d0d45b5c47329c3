#!/usr/bin/env python3
"""Two tabs on one swatch lose no quick key, and at most one of two moves in the same instant."""
from chromium import wait_for
from game_page import GameBrowser, click_at_once

with GameBrowser() as browser:
    tabs = one, other = browser.open(), browser.open()

    def expect_in_both(*loom):
        for tab in tabs:
            tab.expect_loom(*loom)

    for _ in range(3):
        one.click("BEAR")
        expect_in_both("_____", "BEAR*", "276 of 276", "13 of 288, 4 left")
        click_at_once((one, "Hint"), (other, "DOOR"))
        for tab in tabs:
            tab.wait_until_saved()
        wait_for("whether the tabs agree", lambda: one.loom() == other.loom(), True)
        assert one.loom() in [
            ["B*____", "BEAR*", "27 of 276", "13 of 288, 4 left"],
            ["_____", "DOOR*", "276 of 276", "13 of 288, 4 left"],
            ["B*____", "DOOR*", "27 of 276", "13 of 288, 4 left"],
        ]

        one.click("Start over")
        expect_in_both("_____", "___R*", "276 of 276", "13 of 288")
        other.run("document.querySelector('#box-across-0').focus()")
        other.press(*"BRIDE")
        expect_in_both("BRIDE", "___R*", "1 of 276", "13 of 288")
        one.click("Start over")
        expect_in_both("_____", "___R*", "276 of 276", "13 of 288")
