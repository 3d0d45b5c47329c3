#!/usr/bin/env python3
"""A browser that refuses to copy a link gets it in a notice, which stays up."""
import time

from game_page import GameBrowser


def expect_notice(tab, text):
    tab.expect_texts(".toast", [f"{text}×"])  # The × is its button.
    tab.expect("document.querySelector('.toast').checkVisibility({opacityProperty: true})", True)


with GameBrowser() as browser:
    browser.call("Browser.setPermission", permission={"name": "clipboard-write"}, setting="denied")
    tab = browser.open()
    tab.click_icon("Share this swatch")
    notice = f"This browser wouldn’t copy the link, which is {browser.site}/?size=ribbon&swatch=1"
    expect_notice(tab, notice)
    time.sleep(15)
    expect_notice(tab, notice)
