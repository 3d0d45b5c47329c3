#!/usr/bin/env python3
"""Two tabs on one swatch lose no quick key, and at most one of two moves in the same instant."""
import os
import tempfile
import time

from chromium import LOOM, Browser, click_at_once, serve

site = serve(os.environ["SITE"])
with tempfile.TemporaryDirectory(ignore_cleanup_errors=True) as profile, Browser(profile) as browser:
    tabs = one, other = browser.open(site), browser.open(site)

    def expect_in_both(*loom):
        for tab in tabs:
            tab.expect_loom(*loom)

    for _ in range(3):
        one.click("BEAR")
        expect_in_both("_____", "BEAR*", "276 of 276", "13 of 288, 4 left")
        click_at_once((one, "Hint"), (other, "DOOR"))
        for tab in tabs:
            tab.wait_until_saved()
        deadline = time.monotonic() + 20
        while one.run(LOOM) != other.run(LOOM):
            assert time.monotonic() < deadline, "the tabs still differ"
            time.sleep(0.1)
        assert one.run(LOOM) in [
            ["B*____", "BEAR*", "27 of 276", "13 of 288, 4 left"],
            ["_____", "DOOR*", "276 of 276", "13 of 288, 4 left"],
            ["B*____", "DOOR*", "27 of 276", "13 of 288, 4 left"],
        ]

        one.click("Start over")
        expect_in_both("_____", "___R*", "276 of 276", "13 of 288")
        other.run("document.querySelector('#box-across-0').focus()")
        other.press(*"BRIDE")
        expect_in_both("BRIDE", "___R*", "1 of 276", "13 of 288")
        one.click("Start over")
        expect_in_both("_____", "___R*", "276 of 276", "13 of 288")
