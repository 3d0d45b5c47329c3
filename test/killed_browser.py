#!/usr/bin/env python3
"""Two tabs win in the same instant, and two seconds later the browser is killed."""
import time

from game_page import GameBrowser, click_at_once

with GameBrowser() as browser:
    ribbon, scarf = browser.open(), browser.open("?size=scarf&swatch=4")
    for tab, across, down in [(ribbon, "plume", "peel"), (scarf, "mitten", "giant")]:
        tab.type_on_loom("across", across)
        tab.type_on_loom("down", down)
    click_at_once((ribbon, "Weave it"), (scarf, "Weave it"))
    time.sleep(2)
    browser.kill()

    browser.start()
    for size, number in [("ribbon", 1), ("scarf", 4)]:
        tab = browser.open(f"?size={size}&swatch={number}")
        tab.expect_texts("option:checked", [f"No. {number} ✓"])
    tab.expect_chest("PLUME × PEEL★ Solved Ribbon No. 1", "MITTEN × GIANT★ Solved Scarf No. 4")
