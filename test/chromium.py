"""Drives the built site in Chromium, for what a page test's tab can't do: fall behind the pointer,
be slowed in the background, or lose its graphics."""
import contextlib
import fcntl
import functools
import http.server
import json
import os
import pathlib
import select
import shutil
import subprocess
import tempfile
import threading
import time

PATIENCE = 120


class QuietFiles(http.server.SimpleHTTPRequestHandler):
    def log_message(self, *_):
        pass


@contextlib.contextmanager
def open_browser(*flags):
    files = functools.partial(QuietFiles, directory=os.environ["SITE"])
    with http.server.ThreadingHTTPServer(("127.0.0.1", 0), files) as server:
        threading.Thread(target=server.serve_forever, daemon=True).start()
        with tempfile.TemporaryDirectory(ignore_cleanup_errors=True) as folder:
            browser = Browser(f"http://127.0.0.1:{server.server_port}/", folder, flags)
            try:
                yield browser
            finally:
                browser.close()


def until(condition, what, seconds=PATIENCE):
    deadline = time.monotonic() + seconds
    while not (answer := condition()):
        assert time.monotonic() < deadline, f"waited {seconds:.0f} s for {what}"
        time.sleep(0.05)
    return answer


class Browser:
    def __init__(self, address, folder, flags):
        self.address, self.downloads = address, os.path.join(folder, "downloads")
        self.last_id, self.unread = 0, b""
        os.mkdir(self.downloads)
        its_input, self.commands = os.pipe()
        self.replies, its_output = os.pipe()

        # Chromium reads commands from descriptor 3, and replies on 4.
        def connect():
            ends = [fcntl.fcntl(end, fcntl.F_DUPFD, 5) for end in (its_input, its_output)]
            os.dup2(ends[0], 3)
            os.dup2(ends[1], 4)

        # It won't start as root with its sandbox on.
        if os.geteuid() == 0:
            flags += ("--no-sandbox",)
        program = os.environ.get("CHROME_PATH") or shutil.which("chromium") or "google-chrome"
        self.process = subprocess.Popen(
            [program, "--headless", "--remote-debugging-pipe", "--no-first-run",
             "--window-size=1400,1100", f"--user-data-dir={folder}/profile", *flags, "about:blank"],
            preexec_fn=connect, close_fds=False,
            stdout=subprocess.DEVNULL, stderr=subprocess.DEVNULL,
        )
        os.close(its_input)
        os.close(its_output)
        self.call("Browser.setDownloadBehavior", behavior="allow", downloadPath=self.downloads)

    def send(self, method, session=None, **params):
        self.last_id += 1
        message = {"id": self.last_id, "method": method, "params": params}
        if session:
            message["sessionId"] = session
        os.write(self.commands, json.dumps(message).encode() + b"\0")
        return self.last_id

    def call(self, method, session=None, **params):
        sent = self.send(method, session, **params)
        while True:
            while b"\0" not in self.unread:
                assert select.select([self.replies], [], [], PATIENCE)[0], f"no reply to {method}"
                more = os.read(self.replies, 1 << 20)
                assert more, "Chromium has gone"
                self.unread += more
            line, self.unread = self.unread.split(b"\0", 1)
            reply = json.loads(line)
            if reply.get("id") == sent:
                assert "error" not in reply, reply
                return reply["result"]

    def take_download(self, seconds=PATIENCE):
        path = pathlib.Path(self.downloads, "graduation-card.gif")
        contents = until(lambda: path.exists() and path.read_bytes(), "the GIF", seconds)
        path.unlink()
        return contents

    def close(self):
        with contextlib.suppress(OSError, subprocess.TimeoutExpired):
            self.send("Browser.close")
            self.process.wait(10)
        self.process.kill()


class Tab:
    """A new tab, which comes to the front. `setup` is JavaScript that runs before the page's."""

    def __init__(self, browser, setup=""):
        self.browser = browser
        target = browser.call("Target.createTarget", url="about:blank")["targetId"]
        self.session = browser.call("Target.attachToTarget", targetId=target, flatten=True)["sessionId"]
        self.call("Page.enable")
        self.call("Page.addScriptToEvaluateOnNewDocument", source=setup)

    def send(self, method, **params):
        self.browser.send(method, self.session, **params)

    def call(self, method, **params):
        return self.browser.call(method, self.session, **params)

    def run(self, script):
        reply = self.call("Runtime.evaluate", expression=script, awaitPromise=True, returnByValue=True)
        assert "exceptionDetails" not in reply, reply
        return reply["result"].get("value")

    def visit(self, fragment=""):
        self.call("Page.navigate", url=self.browser.address + fragment)
        until(lambda: self.run("document.querySelector('canvas')?.width > 300"), "the card")
        return self

    def on(self, label, script):
        """Runs a script in which `it` is the element with this label."""
        return self.run(f"(it => {script})(document.querySelector('[aria-label=\"{label}\"]'))")

    def click(self, label):
        self.on(label, "it.click()")

    def slide(self, label, value):
        self.on(label, f"""{{
            it.value = {value}
            for (const name of ['input', 'change']) it.dispatchEvent(new Event(name, {{ bubbles: true }}))
        }}""")

    def gif_percent(self):
        return int(self.on("Cancel the GIF", "it?.textContent.replace('%', '')") or 0)

    def saved_card(self):
        return json.loads(self.run("localStorage.card ?? 'null'"))
