#!/usr/bin/env python3
"""Two real tabs keep twelve tiles at once. A page test can't, since it runs one tab at a time.

Run it from the project's top. It needs `stet` and `chromium`, and port 8080.
"""
import json
import os
import socket
import subprocess
import tempfile
import time


class Chromium:
    def __init__(self, profile):
        commands, self.send = os.pipe()
        self.receive, replies = os.pipe()
        self.unread, self.last_id = b"", 0

        def lay_pipes():
            ends = os.dup(commands), os.dup(replies)
            os.dup2(ends[0], 3)
            os.dup2(ends[1], 4)

        flags = f"""--headless=new --no-sandbox --remote-debugging-pipe --user-data-dir={profile}
            --disable-background-networking --enable-unsafe-webgpu --enable-unsafe-swiftshader
            --use-webgpu-adapter=swiftshader --enable-features=Vulkan --use-vulkan=swiftshader
            --use-angle=swiftshader"""
        self.process = subprocess.Popen(
            ["chromium", *flags.split()], preexec_fn=lay_pipes, close_fds=False, stderr=subprocess.DEVNULL
        )

    def call(self, method, tab=None, **params):
        self.last_id += 1
        message = {"id": self.last_id, "method": method, "params": params}
        if tab:
            message["sessionId"] = tab
        os.write(self.send, json.dumps(message).encode() + b"\0")
        while True:
            while b"\0" not in self.unread:
                self.unread += os.read(self.receive, 1 << 20)
            reply, self.unread = self.unread.split(b"\0", 1)
            reply = json.loads(reply)
            if reply.get("id") == self.last_id:
                return reply["result"]

    def open_tab(self):
        target = self.call("Target.createTarget", url="about:blank", newWindow=True)["targetId"]
        tab = self.call("Target.attachToTarget", targetId=target, flatten=True)["sessionId"]
        self.call("Emulation.setDeviceMetricsOverride", tab, width=200, height=200, deviceScaleFactor=1, mobile=False)
        self.call("Page.navigate", tab, url="http://127.0.0.1:8080/")
        return tab

    def run(self, tab, script):
        answer = self.call("Runtime.evaluate", tab, expression=script, awaitPromise=True, returnByValue=True)
        return answer["result"].get("value")

    def press(self, tab, label):
        wait_until(lambda: self.run(tab, f"""{{
            const button = [...document.querySelectorAll("button:enabled")].find(it => it.textContent.startsWith("{label}"))
            button?.dispatchEvent(new PointerEvent("pointerdown", {{ bubbles: true }}))
            button?.click()
            button != null
        }}"""))

    def texts(self, tab, selector):
        return self.run(tab, f"[...document.querySelectorAll('{selector}')].map(it => it.textContent)")


def wait_until(condition):
    deadline = time.time() + 120
    while not condition():
        assert time.time() < deadline, "it didn't happen in two minutes"
        time.sleep(0.2)


def keep_at_once(browser):
    first, second = tabs = browser.open_tab(), browser.open_tab()
    for tab, carving in zip(tabs, ["Ribs", "Scales"]):
        # Fire is enabled once the GPU has started, and the new tile puts the kiln out again.
        for label in ["Fire", carving]:
            browser.press(tab, label)

    # Holding the rack's lock lines both tabs up behind it.
    browser.run(first, "void navigator.locks.request('rack', () => new Promise(done => window.letGo = done))")
    for _ in range(6):
        for tab in tabs:
            browser.press(tab, "Keep")
    wait_until(lambda: browser.run(first, "navigator.locks.query().then(it => it.pending.length)") == 2)
    time.sleep(20)
    browser.run(first, "letGo()")

    for tab in tabs:
        browser.press(tab, "Rack")
        wait_until(lambda: len(browser.texts(tab, "h3")) >= 12)
        assert browser.texts(tab, "h3") == [f"No. {n}" for n in range(1, 13)]
        assert sorted(browser.texts(tab, ".tag li")) == ["Ribs"] * 6 + ["Scales"] * 6
    assert browser.texts(first, ".tag li") == browser.texts(second, ".tag li")


server = subprocess.Popen(["stet", "run"], stdout=subprocess.DEVNULL, stderr=subprocess.DEVNULL)
try:
    wait_until(lambda: socket.socket().connect_ex(("127.0.0.1", 8080)) == 0)
    with tempfile.TemporaryDirectory(ignore_cleanup_errors=True) as profile:
        browser = Chromium(profile)
        try:
            keep_at_once(browser)
        finally:
            browser.process.terminate()
            browser.process.wait()
finally:
    server.terminate()
print("ok")
