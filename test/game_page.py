"""Opens the built game in a real browser, and knows its buttons, its loom and its chest."""
import json
import os

from chromium import Browser, Tab, run_at_once, serve


class GameBrowser(Browser):
    """A browser with nothing saved, and the built site for it to open."""

    def __init__(self, *more_flags):
        super().__init__(*more_flags)
        self.site = serve(os.environ["SITE"])

    def open(self, query=""):
        return GameTab(self, f"{self.site}/{query}")


def button(label):
    """JavaScript for the button with this label, which a count may follow."""
    is_it = f"it.textContent.split(' (')[0] == {json.dumps(label)}"
    return f"[...document.querySelectorAll('button:enabled')].find(it => {is_it})"


# Each side's letters, with _ for an empty box and * after a starred one, and then the tallies.
LOOM = """{
    const all = (selector, within = document) => [...within.querySelectorAll(selector)]
    const letter = it => (it.value || '_') + (it.closest('.starred') ? '*' : '')
    all('.boxes').map(side => all('input', side).map(letter).join(''))
        .concat(all('.tally').map(it => it.textContent))
}"""


class GameTab(Tab):
    def loom(self):
        return self.run(LOOM)

    def expect_loom(self, *words_and_tallies):
        self.expect(LOOM, list(words_and_tallies))

    def wait_for_button(self, label):
        self.expect(f"!!{button(label)}", True)

    def click(self, *labels):
        for label in labels:
            self.wait_for_button(label)
            self.run(f"{button(label)}.click()")

    def click_icon(self, label):
        """For a button whose label isn't shown."""
        icon = f"document.querySelector('[aria-label={json.dumps(label)}]')"
        self.expect(f"!!{icon}", True)
        self.run(f"{icon}.click()")

    def type_on_loom(self, side, letters):
        self.type(f"#box-{side}-0", letters)

    def expect_chest(self, *cloths):
        """Goes to the chest, which has to have just these cloths, in any order."""
        self.click("Chest")
        self.expect_texts(".sample", cloths, in_any_order=True)


def click_at_once(*presses):
    for tab, label in presses:
        tab.wait_for_button(label)
    run_at_once(*[(tab, f"{button(label)}.click()") for tab, label in presses])
