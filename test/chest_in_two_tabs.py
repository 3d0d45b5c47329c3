#!/usr/bin/env python3
"""Two tabs weave in the same instant, again and again, and no cloth or star is lost."""
from game_page import GameBrowser, click_at_once

with GameBrowser() as browser:
    puzzle, free_loom = browser.open(), browser.open()
    free_loom.click("Free loom")
    cloths = []

    def weave_both(attempt, free_pair):
        puzzle.type_on_loom("across", attempt[0])
        puzzle.type_on_loom("down", attempt[1])
        free_loom.type("form label:nth-of-type(1) input", free_pair[0])
        free_loom.type("form label:nth-of-type(2) input", free_pair[1])
        click_at_once((puzzle, "Weave it"), (free_loom, "Weave"))

    for letter in "ABCDEFGH":
        weave_both((letter * 5, "DOOR"), (letter, "WOOL"))
        cloths += [f"{letter * 5} × DOOR", f"{letter} × WOOL"]

    # Only one of the two weavings of each of these has a star.
    for pair in [("BRIDE", "BEER"), ("PLUME", "PEEL")]:
        weave_both(pair, pair)
        cloths.append(f"{pair[0]} × {pair[1]}★ Solved Ribbon No. 1")

    for tab in [puzzle, free_loom, browser.open()]:
        tab.expect_chest(*cloths)
