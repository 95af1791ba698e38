"""Serves the built site and opens it in Chromium, for what a page test can't see."""
import base64
import contextlib
import functools
import http.server
import json
import os
import select
import shutil
import subprocess
import threading
import time

SITE = os.environ.get("SITE", "site/tmp/site")
PATIENCE_IN_SECONDS = 60


class Handler(http.server.SimpleHTTPRequestHandler):
    def end_headers(self):
        # The browser's own cache mustn't stand in for the service worker.
        self.send_header("Cache-Control", "no-store")
        super().end_headers()

    def log_message(self, *_):
        pass


@contextlib.contextmanager
def serving(folder, port=0):
    """Serves a folder on the loopback address, and gives the port."""
    handler = functools.partial(Handler, directory=folder)
    with http.server.ThreadingHTTPServer(("127.0.0.1", port), handler) as server:
        threading.Thread(target=server.serve_forever, daemon=True).start()
        try:
            yield server.server_port
        finally:
            server.shutdown()


@contextlib.contextmanager
def chromium(profile):
    """Starts Chromium with what it has saved in the folder `profile`, and gives a blank tab."""
    names = [os.environ.get("CHROME_PATH", ""), "chromium", "chromium-browser", "google-chrome"]
    program = next(filter(None, map(shutil.which, names)), None)
    assert program, "Chromium isn't on the PATH."
    flags = [
        "--headless",
        "--remote-debugging-pipe",
        "--disable-background-networking",
        "--disable-dev-shm-usage",
        f"--user-data-dir={profile}",
        # A fading scrollbar or a half-repainted corner would make two pictures of a page differ.
        "--hide-scrollbars",
        "--disable-partial-raster",
    ]
    if os.environ.get("STET_NO_BROWSER_SANDBOX") == "1":
        flags.append("--no-sandbox")

    # Chromium takes DevTools commands on descriptor 3, and answers on 4.
    command = ["sh", "-c", 'exec "$@" 3<&0 4>&1 </dev/null >/dev/null 2>&1', "sh", program, *flags]
    with subprocess.Popen(command, stdin=subprocess.PIPE, stdout=subprocess.PIPE) as process:
        try:
            connection = Connection(process)
            yield Tab(connection)
            connection.send({"method": "Browser.close", "params": {}})
            process.wait(PATIENCE_IN_SECONDS)
        finally:
            process.terminate()


class Connection:
    def __init__(self, process):
        self.process = process
        self.unread = b""
        self.last_id = 0

    def send(self, message):
        self.last_id += 1
        self.process.stdin.write(json.dumps({"id": self.last_id, **message}).encode() + b"\0")
        self.process.stdin.flush()

    def receive(self):
        while b"\0" not in self.unread:
            ready, _, _ = select.select([self.process.stdout], [], [], PATIENCE_IN_SECONDS)
            more = os.read(self.process.stdout.fileno(), 1 << 20) if ready else b""
            assert more, "Chromium has stopped answering."
            self.unread += more
        message, self.unread = self.unread.split(b"\0", 1)
        return json.loads(message)


class Tab:
    def __init__(self, connection):
        self.connection = connection
        self.session = {}
        target = self.call("Target.createTarget", url="about:blank")
        self.session = self.call("Target.attachToTarget", **target, flatten=True)

    def call(self, method, **params):
        self.connection.send({"method": method, "params": params, **self.session})
        while (reply := self.connection.receive()).get("id") != self.connection.last_id:
            pass
        assert "result" in reply, f"{method}: {reply['error']}"
        return reply["result"]

    def run(self, script):
        reply = self.call(
            "Runtime.evaluate", expression=script, awaitPromise=True, returnByValue=True
        )
        assert "exceptionDetails" not in reply, reply["result"].get("description")
        return reply["result"].get("value")

    def wait_for(self, condition):
        deadline = time.monotonic() + PATIENCE_IN_SECONDS
        while not self.run(condition):
            assert time.monotonic() < deadline, f"Gave up on {condition}, at:\n{self.text()}"
            time.sleep(0.05)

    def visit(self, address):
        failure = self.call("Page.navigate", url=address).get("errorText")
        assert not failure, f"{address} didn't open: {failure}"
        self.wait_for("document.readyState == 'complete' && !!document.querySelector('main')")

    def text(self):
        return self.run("document.body.innerText")

    def expect(self, text):
        self.wait_for(f"document.body.innerText.includes({json.dumps(text)})")

    def button(self, label):
        """Waits for a button, and gives a script for it. A label can stop at its colon."""
        script = f"""[...document.querySelectorAll('button')].find(it =>
            `${{(it.ariaLabel ?? it.innerText).trim()}}:`.startsWith({json.dumps(label + ":")}))"""
        self.wait_for(f"!!{script}")
        return f"({script})"

    def field(self, label):
        script = f"""[...document.querySelectorAll('label')]
            .find(it => it.innerText.split('\\n')[0].trim() == {json.dumps(label)})?.control"""
        self.wait_for(f"!!{script}")
        return f"({script})"

    def click(self, label):
        self.run(f"{self.button(label)}.click()")

    def hover(self, label):
        box = self.run(f"{self.button(label)}.getBoundingClientRect().toJSON()")
        self.call("Input.dispatchMouseEvent", type="mouseMoved", x=box["x"] + 9, y=box["y"] + 9)

    def hold(self, label):
        press = "new PointerEvent('pointerdown', { bubbles: true })"
        self.run(f"{self.button(label)}.dispatchEvent({press})")

    def type(self, label, text):
        field = self.field(label)
        self.run(f"{field}.focus(); {field}.select()")
        self.call("Input.insertText", text=text)

    def choose(self, label, value):
        field = self.field(label)
        self.run(f"{field}.value = {json.dumps(value)}")
        for event in ["input", "change"]:
            self.run(f"{field}.dispatchEvent(new Event('{event}', {{ bubbles: true }}))")

    def add_lot(self, farm):
        self.click("Add a lot")
        self.type("Farm", farm)
        self.type("Price", "4.50")
        for field, choice in [("In", "usd"), ("Per", "lb"), ("Of", "green")]:
            self.choose(field, choice)
        self.click("Save")
        self.button(f"Edit {farm}")

    def fill_storage(self):
        """Any other page on the same site can use up its allowance."""
        self.run("""for (let size = 1 << 22, key = 0; size > 0; key++) {
            try { localStorage.setItem(key, 'x'.repeat(size)) } catch { size >>= 1 }
        }""")

    def emulate_touch_screen(self, width, height):
        size = {"width": width, "height": height, "deviceScaleFactor": 1}
        self.call("Emulation.setDeviceMetricsOverride", **size, mobile=True)
        self.call("Emulation.setTouchEmulationEnabled", enabled=True)

    def stop_timers_longer_than(self, milliseconds):
        source = f"""{{
            const start = setTimeout;
            setTimeout = (then, delay, ...rest) =>
                start(delay > {milliseconds} ? () => {{}} : then, delay, ...rest);
        }}"""
        self.call("Page.enable")
        self.call("Page.addScriptToEvaluateOnNewDocument", source=source)

    def picture(self):
        """The window, as a PNG."""
        return base64.b64decode(self.call("Page.captureScreenshot")["data"])
