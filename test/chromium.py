"""Drives the built site in a real Chromium, which a script can kill as no page test can."""
import contextlib
import fcntl
import functools
import http.server
import json
import os
import shutil
import signal
import subprocess
import threading
import time


class QuietHandler(http.server.SimpleHTTPRequestHandler):
    def log_message(self, *_):
        pass


def serve(site):
    """Serves the site until the script ends, and returns its address."""
    handler = functools.partial(QuietHandler, directory=site)
    server = http.server.ThreadingHTTPServer(("127.0.0.1", 0), handler)
    threading.Thread(target=server.serve_forever, daemon=True).start()
    return f"http://127.0.0.1:{server.server_port}"


class Browser:
    """A browser that's killed, with no chance to save, at the end of its `with` block."""

    def __init__(self, profile, *more_flags):
        program = os.environ.get("CHROME_PATH") or shutil.which("chromium")
        (their_input, commands), (replies, their_output) = os.pipe(), os.pipe()

        def connect():
            ends = [fcntl.fcntl(end, fcntl.F_DUPFD, 5) for end in (their_input, their_output)]
            os.dup2(ends[0], 3)
            os.dup2(ends[1], 4)

        flags = ["--headless", "--no-sandbox", "--remote-debugging-pipe", *more_flags]
        self.process = subprocess.Popen(
            [program, *flags, f"--user-data-dir={profile}", "about:blank"],
            preexec_fn=connect,
            close_fds=False,
            start_new_session=True,
            stdout=subprocess.DEVNULL,
            stderr=subprocess.DEVNULL,
        )
        os.close(their_input)
        os.close(their_output)
        self.commands, self.replies = os.fdopen(commands, "wb"), os.fdopen(replies, "rb")
        self.sent, self.answers = 0, {}

    def __enter__(self):
        return self

    def __exit__(self, *_):
        os.killpg(self.process.pid, signal.SIGKILL)
        self.process.wait()

    def send(self, method, session=None, **params):
        self.sent += 1
        command = {"id": self.sent, "method": method, "params": params}
        if session:
            command["sessionId"] = session
        self.commands.write(json.dumps(command).encode() + b"\0")
        self.commands.flush()
        return self.sent

    def answer_to(self, number):
        while number not in self.answers:
            text = bytearray()
            while (byte := self.replies.read(1)) != b"\0":
                if not byte:
                    raise EOFError("the browser has gone")
                text += byte
            reply = json.loads(text)
            self.answers[reply.get("id")] = reply
        reply = self.answers.pop(number)
        if "error" in reply or "exceptionDetails" in reply["result"]:
            raise RuntimeError(reply)
        return reply["result"]

    def open(self, address):
        target = self.answer_to(self.send("Target.createTarget", url=address, newWindow=True))
        attached = self.answer_to(self.send("Target.attachToTarget", flatten=True, **target))
        return Tab(self, attached["sessionId"])


def button(label):
    """JavaScript for the button with this label, which a count may follow."""
    is_it = f"it.textContent.split(' (')[0] == {json.dumps(label)}"
    return f"[...document.querySelectorAll('button:enabled')].find(it => {is_it})"


# Each side's letters, with _ for an empty box and * after a starred one, and then the tallies.
LOOM = """{
    const all = (selector, within = document) => [...within.querySelectorAll(selector)]
    const letter = it => (it.value || '_') + (it.closest('.revealed') ? '*' : '')
    all('.boxes').map(side => all('input', side).map(letter).join(''))
        .concat(all('.tally').map(it => it.textContent))
}"""


class Tab:
    def __init__(self, browser, session):
        self.browser, self.session = browser, session

    def start(self, code):
        return self.browser.send(
            "Runtime.evaluate", self.session, expression=code, returnByValue=True
        )

    def run(self, code):
        return self.browser.answer_to(self.start(code))["result"].get("value")

    def call(self, method, **params):
        return self.browser.answer_to(self.browser.send(method, self.session, **params))

    def wait_until_saved(self):
        """Until then, the page would have the browser ask before it's left."""
        self.expect("dispatchEvent(new Event('beforeunload', {cancelable: true}))", True)

    def leave_by(self, code):
        """Runs code that goes to another page, and waits until that one is showing."""
        self.wait_until_saved()
        page = self.run("performance.timeOrigin")
        self.run(code)
        self.expect(f"performance.timeOrigin != {page}", True)

    def expect(self, code, expected):
        found, deadline = None, time.monotonic() + 20
        while time.monotonic() < deadline:
            with contextlib.suppress(RuntimeError):  # The page may still be loading.
                found = self.run(code)
            if found == expected:
                return
            time.sleep(0.02)
        raise AssertionError(f"{code} is {found}, and not {expected}")

    def expect_texts(self, selector, expected, in_any_order=False):
        texts = f"[...document.querySelectorAll({json.dumps(selector)})].map(it => it.textContent)"
        if in_any_order:
            texts, expected = f"{texts}.sort()", sorted(expected)
        self.expect(texts, expected)

    def expect_loom(self, *words_and_tallies):
        self.expect(LOOM, list(words_and_tallies))

    def click(self, label):
        self.expect(f"!!{button(label)}", True)
        self.run(f"{button(label)}.click()")

    def type(self, selector, text):
        field = f"document.querySelector({json.dumps(selector)})"
        self.expect(f"!!{field}", True)
        self.run(f"{field}.focus(); {field}.select()")
        self.call("Input.insertText", text=text)

    def press(self, *keys):
        """Sends all the keys at once, without waiting for the page to take each."""
        sent = [
            self.browser.send("Input.dispatchKeyEvent", self.session, type=kind, key=key, text=key)
            for key in keys
            for kind in ["keyDown", "keyUp"]
        ]
        for number in sent:
            self.browser.answer_to(number)


def click_at_once(*presses):
    """Each tab keeps busy until the same millisecond, so it hears nothing from the others."""
    for tab, label in presses:
        tab.expect(f"!!{button(label)}", True)
    wait = f"while (Date.now() < {time.time() * 1000 + 200});"
    sent = [(tab, tab.start(f"{wait} {button(label)}.click()")) for tab, label in presses]
    for tab, number in sent:
        tab.browser.answer_to(number)
