"""Opens the built site in Chromium, for what page tests can't see: folders and painted styles."""
import fcntl
import http.server
import json
import os
import shutil
import signal
import subprocess
import tempfile
import threading
import time
from urllib.parse import quote

CTRL, META, SHIFT = 2, 4, 8


def serve(folder):
    """Serves the site from one folder, on the loopback address, and returns that folder's address."""

    class Handler(http.server.SimpleHTTPRequestHandler):
        def translate_path(self, path):
            if not path.startswith(folder):
                return ""
            self.directory = os.environ["SITE"]
            return super().translate_path("/" + path[len(folder):])

        def log_message(self, *_):
            pass

    server = http.server.ThreadingHTTPServer(("127.0.0.1", 0), Handler)
    threading.Thread(target=server.serve_forever, daemon=True).start()
    return f"http://127.0.0.1:{server.server_port}{folder}"


def pipe():
    """Keeps clear of descriptors 3 and 4, which is where Chromium wants its ends."""
    ends = os.pipe()
    moved = [fcntl.fcntl(end, fcntl.F_DUPFD_CLOEXEC, 10) for end in ends]
    for end in ends:
        os.close(end)
    return moved


def clicking(label):
    """Returns an expression that clicks the first match, and says whether there was one."""
    return f"""(it => (it?.focus(), it?.click(), !!it))([...document.querySelectorAll('button, [role=menuitem]')]
        .find(it => new RegExp({f"^{label}$"!r}).test(it.ariaLabel ?? it.innerText)))"""


class Tab:
    """One tab of a fresh browser, driven by the DevTools protocol. Use it in a `with`."""

    def __enter__(self):
        signal.signal(signal.SIGALRM, signal.default_int_handler)
        signal.alarm(240)
        (its_input, self.output), (self.input, its_output) = pipe(), pipe()
        self.profile = tempfile.mkdtemp()
        self.process = subprocess.Popen(
            ["bash", "-c", f'exec "$@" 3<&{its_input} 4>&{its_output}', "bash",
             os.environ.get("CHROME_PATH", "chromium"), "--headless", "--no-sandbox",
             "--remote-debugging-pipe", f"--user-data-dir={self.profile}"],
            pass_fds=(its_input, its_output), stderr=subprocess.DEVNULL)
        os.close(its_input)
        os.close(its_output)
        self.unread, self.calls, self.session = b"", 0, {}
        target = self.call("Target.createTarget", url="about:blank")
        self.session = self.call("Target.attachToTarget", flatten=True, **target)
        return self

    def __exit__(self, *_):
        self.process.terminate()
        self.process.wait()
        shutil.rmtree(self.profile, ignore_errors=True)

    def call(self, method, **params):
        self.calls += 1
        request = {"id": self.calls, "method": method, "params": params, **self.session}
        os.write(self.output, json.dumps(request).encode() + b"\0")
        while True:
            while b"\0" not in self.unread:
                received = os.read(self.input, 65536)
                assert received, "Chromium has stopped"
                self.unread += received
            text, self.unread = self.unread.split(b"\0", 1)
            reply = json.loads(text)
            if reply.get("id") == self.calls:
                assert "result" in reply, reply
                return reply["result"]

    def evaluate(self, expression):
        reply = self.call("Runtime.evaluate", expression=expression, returnByValue=True, awaitPromise=True, userGesture=True)
        assert "exceptionDetails" not in reply, reply
        return reply["result"].get("value")

    def press(self, key, code, number, modifiers=0, **more):
        """Presses a real key. `code` and `number` name it, whatever the layout makes it type."""
        named = {"key": key, "code": code, "windowsVirtualKeyCode": number, "modifiers": modifiers}
        self.call("Input.dispatchKeyEvent", type="keyDown", **named, **more)
        self.call("Input.dispatchKeyEvent", type="keyUp", **named)

    def wait_for(self, expression):
        deadline = time.monotonic() + 30
        while not self.evaluate(expression):
            assert time.monotonic() < deadline, f"never true: {expression}"
            time.sleep(0.05)

    def open(self, address):
        """Loads the page afresh, even if only the fragment differs."""
        self.call("Page.navigate", url="about:blank")
        self.wait_for("location.href == 'about:blank'")
        self.call("Page.navigate", url=address)
        self.wait_for("!!document.getElementById('source')")

    def show(self, site, message):
        """Opens a message by its link, and waits until its tree or its notice is drawn and still."""
        self.open(f"{site}#message={quote(message)}")
        self.wait_for(f"document.getElementById('source').value == {message!r}")
        self.wait_for("!!document.querySelector('.line, .notice') && !document.getAnimations().length")

    def resize(self, width, height, scale=1):
        self.call("Emulation.setDeviceMetricsOverride", width=width, height=height, deviceScaleFactor=scale, mobile=False)
        self.wait_for(f"innerWidth == {width}")

    def focus(self, selector):
        """Returns whether there's such an element."""
        return self.evaluate(f"(it => (it?.focus(), !!it))(document.querySelector({selector!r}))")

    def click(self, label):
        """Waits for the button or menu item whose whole label matches this pattern, and clicks it."""
        self.wait_for(clicking(label))

    def click_if_there(self, label):
        self.evaluate(clicking(label))
