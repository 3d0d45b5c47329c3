#!/usr/bin/env python3
"""A page that Back or Forward brings out of the browser's cache shows the swatch as it was left."""
import os
import tempfile

from chromium import Browser, serve

site = serve(os.environ["SITE"])
with tempfile.TemporaryDirectory(ignore_cleanup_errors=True) as profile, Browser(profile) as browser:
    tab = browser.open(site)
    tab.expect_loom("_____", "___R*", "276 of 276", "13 of 288")
    tab.run("window.isCached = true")
    tab.leave_by("location = '?size=ribbon&swatch=1'")
    for label in ["BEAR", "Hint"]:
        tab.click(label)
    tab.expect_loom("B*____", "BEAR*", "27 of 276", "13 of 288, 4 left")
    tab.run("window.isCached = true")

    tab.leave_by("history.back()")
    tab.expect("window.isCached", True)
    tab.expect_loom("B*____", "BEAR*", "27 of 276", "13 of 288, 4 left")
    tab.click("DOOR")
    for way in ["location.reload()", "history.forward()"]:
        tab.leave_by(way)
        tab.expect_loom("B*____", "DOOR*", "27 of 276", "13 of 288, 4 left")
    tab.expect("window.isCached", True)
