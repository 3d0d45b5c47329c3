#!/usr/bin/env python3
"""Two tabs win in the same instant, and two seconds later the browser is killed."""
import os
import tempfile
import time

from chromium import Browser, click_at_once, serve

site = serve(os.environ["SITE"])
with tempfile.TemporaryDirectory(ignore_cleanup_errors=True) as profile:
    with Browser(profile) as browser:
        ribbon, scarf = browser.open(site), browser.open(f"{site}/?size=scarf&swatch=4")
        for tab, across, down in [(ribbon, "plume", "peel"), (scarf, "mitten", "giant")]:
            tab.type("#box-across-0", across)
            tab.type("#box-down-0", down)
        click_at_once((ribbon, "Weave it"), (scarf, "Weave it"))
        time.sleep(2)

    with Browser(profile) as browser:
        for size, number in [("ribbon", 1), ("scarf", 4)]:
            tab = browser.open(f"{site}/?size={size}&swatch={number}")
            tab.expect_texts("option:checked", [f"No. {number} ✓"])
        tab.click("Chest")
        cloths = ["PLUME × PEEL★ Solved Ribbon No. 1", "MITTEN × GIANT★ Solved Scarf No. 4"]
        tab.expect_texts(".sample", cloths, in_any_order=True)
