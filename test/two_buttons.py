#!/usr/bin/env python3
# Holds down both of a mouse's buttons on the built page, which a test's tab can't do.
import functools
import http.server
import json
import os
import shutil
import subprocess
import sys
import tempfile
import threading
import time

LEFT, RIGHT = 1, 2


class QuietHandler(http.server.SimpleHTTPRequestHandler):
    def log_message(self, *_):
        pass


class Tab:
    """A tab in Chromium, whose DevTools read from descriptor 3 and write to 4."""

    def __init__(self, chromium, profile):
        flags = ["--headless", "--disable-gpu", "--remote-debugging-pipe"]
        flags.append(f"--user-data-dir={profile}")
        if os.geteuid() == 0:
            flags.append("--no-sandbox")
        self.process = subprocess.Popen(
            ["sh", "-c", 'exec "$@" 3<&0 4>&1 </dev/null >/dev/null 2>&1', "sh", chromium, *flags],
            stdin=subprocess.PIPE,
            stdout=subprocess.PIPE,
        )
        self.session, self.buttons, self.place = {}, 0, (0, 0)
        target = self.call("Target.createTarget", url="about:blank")
        self.session = self.call("Target.attachToTarget", flatten=True, **target)

    def call(self, method, **params):
        request = {"id": 1, "method": method, "params": params, **self.session}
        self.process.stdin.write(json.dumps(request).encode() + b"\0")
        self.process.stdin.flush()
        while True:
            message = bytearray()
            while (byte := self.process.stdout.read(1)) != b"\0":
                assert byte, "Chromium has gone"
                message += byte
            reply = json.loads(message)
            if "id" in reply:
                assert "result" in reply, reply
                return reply["result"]

    def close(self):
        self.process.stdin.close()
        self.process.wait(30)

    def wait_for(self, expression):
        deadline = time.monotonic() + 20
        while time.monotonic() < deadline:
            reply = self.call("Runtime.evaluate", expression=expression, returnByValue=True)
            if value := reply["result"].get("value"):
                return value
            time.sleep(0.05)
        sys.exit(f"This never came true: {expression}")

    def send_mouse(self, kind, button, **more):
        name = "left" if button & LEFT else "right" if button else "none"
        x, y = self.place
        event = {"type": kind, "x": x, "y": y, "button": name, "buttons": self.buttons}
        self.call("Input.dispatchMouseEvent", **event, **more)

    def move(self, x, y):
        self.place = (x, y)
        self.send_mouse("mouseMoved", self.buttons)

    def down(self, button):
        self.buttons |= button
        self.send_mouse("mousePressed", button, clickCount=1)

    def up(self, button):
        self.buttons &= ~button
        self.send_mouse("mouseReleased", button, clickCount=1)

    def click_at(self, x, y):
        self.move(x, y)
        self.down(LEFT)
        self.up(LEFT)

    # The pause keeps the next click from being taken for the second of a double click.
    def click(self, label):
        box = self.wait_for(f"{button(label)}?.getBoundingClientRect().toJSON()")
        self.click_at(box["x"] + box["width"] / 2, box["y"] + box["height"] / 2)
        time.sleep(0.6)


def button(label):
    return f"[...document.querySelectorAll('button')].find(it => it.innerText.trim() == '{label}')"


def shows(text):
    return f"document.body.innerText.includes('{text}')"


def check(tab):
    tab.click("New garden")
    tab.click("Open water")
    tab.wait_for(shows("Paint an island."))
    tab.move(360, 200)
    tab.down(LEFT)
    tab.down(RIGHT)
    tab.up(LEFT)

    # Undo is only on offer once a stroke has ended.
    tab.wait_for(f"!{button('Undo')}.disabled")
    for x in range(380, 580, 20):
        tab.move(x, 200)
    tab.up(RIGHT)

    # There's no lawn along the rest of that drag, until the left button paints some.
    tab.click("Entrance")
    tab.click_at(500, 200)
    tab.wait_for(shows("An entrance needs more lawn than that."))
    tab.click("Paint")
    tab.move(360, 200)
    tab.down(LEFT)
    tab.move(560, 200)
    tab.up(LEFT)
    tab.click("Entrance")
    tab.click_at(500, 200)
    tab.wait_for(shows("stones laid"))


def main():
    names = [os.environ.get("CHROME"), os.environ.get("CHROME_PATH"), "chromium", "google-chrome"]
    chromium = next((name for name in names if name and shutil.which(name)), None)
    assert chromium, "Put Chromium on the PATH, or set CHROME_PATH."
    handler = functools.partial(QuietHandler, directory=os.environ["SITE"])
    server = http.server.ThreadingHTTPServer(("127.0.0.1", 0), handler)
    threading.Thread(target=server.serve_forever, daemon=True).start()
    with tempfile.TemporaryDirectory(ignore_cleanup_errors=True) as profile:
        tab = Tab(chromium, profile)
        try:
            window = {"width": 720, "height": 520, "deviceScaleFactor": 1, "mobile": False}
            tab.call("Emulation.setDeviceMetricsOverride", **window)
            tab.call("Page.navigate", url=f"http://127.0.0.1:{server.server_port}/?seed=1")
            check(tab)
        finally:
            tab.close()


if __name__ == "__main__":
    main()
