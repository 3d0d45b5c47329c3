#!/usr/bin/env python3
"""Two tabs weave in the same instant, again and again, and no cloth or star is lost."""
import os
import tempfile

from chromium import Browser, click_at_once, serve

site = serve(os.environ["SITE"])
with tempfile.TemporaryDirectory(ignore_cleanup_errors=True) as profile, Browser(profile) as browser:
    puzzle, free_loom = browser.open(site), browser.open(site)
    free_loom.click("Free loom")
    cloths = []

    def weave_both(attempt, free_pair):
        puzzle.type("#box-across-0", attempt[0])
        puzzle.type("#box-down-0", attempt[1])
        free_loom.type("form label:nth-of-type(1) input", free_pair[0])
        free_loom.type("form label:nth-of-type(2) input", free_pair[1])
        click_at_once((puzzle, "Weave it"), (free_loom, "Weave"))

    for letter in "ABCDEFGH":
        weave_both((letter * 5, "DOOR"), (letter, "WOOL"))
        cloths += [f"{letter * 5} × DOOR", f"{letter} × WOOL"]

    # Only one of the two weavings of each of these has a star.
    for pair in [("BRIDE", "BEER"), ("PLUME", "PEEL")]:
        weave_both(pair, pair)
        cloths.append(f"{pair[0]} × {pair[1]}★ Solved Ribbon No. 1")

    for tab in [puzzle, free_loom, browser.open(site)]:
        tab.click("Chest")
        tab.expect_texts(".sample", cloths, in_any_order=True)
