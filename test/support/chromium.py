"""Opens the built site in Chromium, to print it. Stet's page tests can't see where sheets end."""
import base64
import contextlib
import functools
import http.server
import json
import os
import shutil
import subprocess
import tempfile
import threading


class Tab:
    def __init__(self, browser):
        self.browser, self.calls, self.session = browser, 0, {}
        target = self.call("Target.createTarget", url="about:blank")
        self.session = self.call("Target.attachToTarget", flatten=True, **target)

    def call(self, method, **params):
        self.calls += 1
        request = {"id": self.calls, "method": method, "params": params, **self.session}
        self.browser.stdin.write(json.dumps(request).encode() + b"\0")
        self.browser.stdin.flush()
        while (reply := self.receive()).get("id") != self.calls:
            pass
        assert "error" not in reply, reply
        return reply["result"]

    def receive(self):
        message = bytearray()
        while (byte := self.browser.stdout.read(1)) != b"\0":
            assert byte, "Chromium has gone"
            message += byte
        return json.loads(message)

    def run(self, script):
        reply = self.call(
            "Runtime.evaluate", expression=script, awaitPromise=True, returnByValue=True
        )
        assert "exceptionDetails" not in reply, reply
        return reply["result"].get("value")

    def wait_for(self, condition):
        self.run(f"""(async () => {{
            for (let tries = 0; tries < 3000; tries++) {{
                await new Promise(wake => setTimeout(wake, 20));
                if ({condition}) return;
            }}
            throw new Error({json.dumps("never true: " + condition)});
        }})()""")

    def click(self, label):
        """The label is a control's whole text, or its aria-label."""
        control = f"""[...document.querySelectorAll("button, input, [role=switch]")]
            .find(it => (it.ariaLabel ?? it.textContent) == {json.dumps(label)})"""
        self.wait_for(control)
        self.run(f"{control}.dispatchEvent(new MouseEvent('click', {{ bubbles: true }}))")

    def print(self, width, height):
        """The paper's size is in inches."""
        reply = self.call("Page.printToPDF", paperWidth=width, paperHeight=height)
        return base64.b64decode(reply["data"])


class QuietHandler(http.server.SimpleHTTPRequestHandler):
    def log_message(self, *_):
        pass


@contextlib.contextmanager
def open_site(folder):
    """Gives a blank tab, and the address at which the folder is served."""
    program = os.environ.get("CHROME_PATH") or os.environ.get("CHROME") or shutil.which("chromium")
    assert program, "This needs Chromium, on PATH or in CHROME_PATH."
    handler = functools.partial(QuietHandler, directory=folder)
    with (
        http.server.ThreadingHTTPServer(("127.0.0.1", 0), handler) as server,
        tempfile.TemporaryDirectory(ignore_cleanup_errors=True) as profile,
    ):
        threading.Thread(target=server.serve_forever, daemon=True).start()
        flags = ["--headless", "--remote-debugging-pipe", f"--user-data-dir={profile}"]
        flags += ["--disable-background-networking", "--window-size=1400,900"]
        if os.environ.get("STET_NO_BROWSER_SANDBOX") == "1":
            flags.append("--no-sandbox")

        # Chromium takes its orders on descriptor 3, answers on 4, and quits when they close.
        command = ["sh", "-c", 'exec "$@" 3<&0 4>&1 >/dev/null 2>&1', "sh", program, *flags]
        with subprocess.Popen(command, stdin=subprocess.PIPE, stdout=subprocess.PIPE) as browser:
            yield Tab(browser), f"http://127.0.0.1:{server.server_port}/"
