"""Drives any site in a real Chromium, which a script can kill as no page test can."""
import contextlib
import fcntl
import functools
import http.server
import json
import os
import shutil
import signal
import subprocess
import tempfile
import threading
import time


class QuietHandler(http.server.SimpleHTTPRequestHandler):
    def log_message(self, *_):
        pass


def serve(site):
    """Serves the site until the script ends, and returns its address."""
    handler = functools.partial(QuietHandler, directory=site)
    server = http.server.ThreadingHTTPServer(("127.0.0.1", 0), handler)
    threading.Thread(target=server.serve_forever, daemon=True).start()
    return f"http://127.0.0.1:{server.server_port}"


def wait_for(name, find, expected):
    """Calls `find` until it gives what's expected, for up to 20 seconds."""
    found, deadline = None, time.monotonic() + 20
    while time.monotonic() < deadline:
        with contextlib.suppress(RuntimeError):  # The page may still be loading.
            found = find()
        if found == expected:
            return
        time.sleep(0.02)
    raise AssertionError(f"{name} is {found}, and not {expected}")


class Browser:
    """A browser that starts with nothing saved, and lasts as long as its `with` block."""

    def __init__(self, *more_flags):
        self.more_flags = more_flags
        self.profile = tempfile.TemporaryDirectory(ignore_cleanup_errors=True)

    def __enter__(self):
        self.start()
        return self

    def __exit__(self, *_):
        self.kill()
        self.profile.cleanup()

    def start(self):
        program = os.environ.get("CHROME_PATH") or shutil.which("chromium")
        (their_input, commands), (replies, their_output) = os.pipe(), os.pipe()

        def connect():
            ends = [fcntl.fcntl(end, fcntl.F_DUPFD, 5) for end in (their_input, their_output)]
            os.dup2(ends[0], 3)
            os.dup2(ends[1], 4)

        flags = ["--headless", "--no-sandbox", "--remote-debugging-pipe", *self.more_flags]
        self.process = subprocess.Popen(
            [program, *flags, f"--user-data-dir={self.profile.name}", "about:blank"],
            preexec_fn=connect,
            close_fds=False,
            start_new_session=True,
            stdout=subprocess.DEVNULL,
            stderr=subprocess.DEVNULL,
        )
        os.close(their_input)
        os.close(their_output)
        self.commands, self.replies = os.fdopen(commands, "wb"), os.fdopen(replies, "rb")
        self.sent, self.answers = 0, {}

    def kill(self):
        """This gives it no chance to save. If it's started again, it has what was on disk."""
        os.killpg(self.process.pid, signal.SIGKILL)
        self.process.wait()

    def send(self, method, session=None, **params):
        self.sent += 1
        command = {"id": self.sent, "method": method, "params": params}
        if session:
            command["sessionId"] = session
        self.commands.write(json.dumps(command).encode() + b"\0")
        self.commands.flush()
        return self.sent

    def answer_to(self, number):
        while number not in self.answers:
            text = bytearray()
            while (byte := self.replies.read(1)) != b"\0":
                if not byte:
                    raise EOFError("the browser has gone")
                text += byte
            reply = json.loads(text)
            self.answers[reply.get("id")] = reply
        reply = self.answers.pop(number)
        if "error" in reply or "exceptionDetails" in reply["result"]:
            raise RuntimeError(reply)
        return reply["result"]

    def call(self, method, session=None, **params):
        return self.answer_to(self.send(method, session, **params))


class Tab:
    def __init__(self, browser, address):
        target = browser.call("Target.createTarget", url=address, newWindow=True)
        attached = browser.call("Target.attachToTarget", flatten=True, **target)
        self.browser, self.session = browser, attached["sessionId"]

    def start(self, code):
        return self.browser.send(
            "Runtime.evaluate", self.session, expression=code, returnByValue=True
        )

    def run(self, code):
        return self.browser.answer_to(self.start(code))["result"].get("value")

    def call(self, method, **params):
        return self.browser.call(method, self.session, **params)

    def wait_until_saved(self):
        """Until then, the page would have the browser ask before it's left."""
        self.expect("dispatchEvent(new Event('beforeunload', {cancelable: true}))", True)

    def leave_by(self, code):
        """Runs code that goes to another page, and waits until that one is showing."""
        self.wait_until_saved()
        page = self.run("performance.timeOrigin")
        self.run(code)
        self.expect(f"performance.timeOrigin != {page}", True)

    def expect(self, code, expected):
        wait_for(code, lambda: self.run(code), expected)

    def expect_texts(self, selector, expected, in_any_order=False):
        texts = f"[...document.querySelectorAll({json.dumps(selector)})].map(it => it.textContent)"
        if in_any_order:
            texts, expected = f"{texts}.sort()", sorted(expected)
        self.expect(texts, expected)

    def type(self, selector, text):
        field = f"document.querySelector({json.dumps(selector)})"
        self.expect(f"!!{field}", True)
        self.run(f"{field}.focus(); {field}.select()")
        self.call("Input.insertText", text=text)

    def press(self, *keys):
        """Sends all the keys at once, without waiting for the page to take each."""
        sent = [
            self.browser.send("Input.dispatchKeyEvent", self.session, type=kind, key=key, text=key)
            for key in keys
            for kind in ["keyDown", "keyUp"]
        ]
        for number in sent:
            self.browser.answer_to(number)


def run_at_once(*tabs_and_code):
    """Each tab keeps busy until the same millisecond, so it hears nothing from the others."""
    wait = f"while (Date.now() < {time.time() * 1000 + 200});"
    sent = [(tab, tab.start(f"{wait} {code}")) for tab, code in tabs_and_code]
    for tab, number in sent:
        tab.browser.answer_to(number)
