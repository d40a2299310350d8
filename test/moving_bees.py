#!/usr/bin/env python3
"""Checks where a press lands while the bees are moving.

A page test finishes every CSS animation after each step, so it can't see this. Here Chromium runs
the built site with its animations held still, and each is set to the time that's being tried.
"""
import functools, http.server, json, os, shutil, subprocess, sys, tempfile, threading, time

KEPT = "localStorage['game/1/friend']"


class QuietHandler(http.server.SimpleHTTPRequestHandler):
    def log_message(self, *_):
        pass


class Tab:
    """A tab in Chromium, which takes commands on descriptor 3 and answers on 4."""

    def __init__(self, chromium, profile, address):
        self.address, self.sent, self.unread, self.session = address, 0, b"", {}
        self.browser = subprocess.Popen(
            ["sh", "-c", 'exec "$@" 3<&0 4>&1 </dev/null >/dev/null 2>&1', "sh", chromium,
             "--headless", "--no-sandbox", "--remote-debugging-pipe", f"--user-data-dir={profile}"],
            stdin=subprocess.PIPE, stdout=subprocess.PIPE, bufsize=0)
        target = self.send("Target.createTarget", url="about:blank")
        self.session = self.send("Target.attachToTarget", flatten=True, **target)
        self.send("Emulation.setDeviceMetricsOverride",
                  width=1280, height=800, deviceScaleFactor=1, mobile=False)
        self.send("Animation.enable")
        self.send("Animation.setPlaybackRate", playbackRate=0)

    def send(self, method, **params):
        self.sent += 1
        command = {"id": self.sent, "method": method, "params": params, **self.session}
        self.browser.stdin.write(json.dumps(command).encode() + b"\0")
        while True:
            while b"\0" not in self.unread:
                self.unread += self.browser.stdout.read(1 << 16) or sys.exit("Chromium has gone")
            message, self.unread = self.unread.split(b"\0", 1)
            reply = json.loads(message)
            if reply.get("id") == self.sent:
                return reply["result"]

    def run(self, code):
        reply = self.send("Runtime.evaluate", expression=code, returnByValue=True)
        assert "exceptionDetails" not in reply, reply
        return reply["result"].get("value")

    def wait_for(self, code):
        for _ in range(600):
            if self.run(f"Boolean({code})"):
                return
            time.sleep(0.1)
        sys.exit(f"this never came true: {code}")

    def load(self):
        self.run("window.isOld = true")
        self.send("Page.navigate", url=self.address)
        self.wait_for("!window.isOld && document.querySelector('.bee')")

    def open_game(self, targets):
        """Opens a game between friends on cluster 1, after these moves."""
        self.load()
        saved = json.dumps({"setup": {"seed": 1, "rival": "friend"}, "targets": targets})
        self.run(f"{KEPT} = {json.dumps(saved)}")
        self.load()
        self.wait_for("document.querySelector('.ripple')?.getAnimations().length")

    def set_time(self, milliseconds):
        self.run(f"document.getAnimations().forEach(one => one.currentTime = {milliseconds})")

    def mouse(self, kinds, bee, y=0):
        """Sends events to a bee's middle, or `y` of the scene's units below it."""
        at = self.run(f"""(({{x, y}}) => ({{x, y}}))(new DOMPoint(0, {y})
            .matrixTransform(document.querySelector('#bee-{bee} .cell').getScreenCTM()))""")
        for kind in kinds:
            self.send("Input.dispatchMouseEvent", type=kind, button="left", clickCount=1, **at)


def visit(tab, query):
    tab.address = tab.address.split("?")[0] + query
    tab.load()


def check_click_beside_a_ripple(tab):
    # Dahlia has just begun to dance, and the click is on the tail of Borage, who hangs above her.
    tab.open_game([21, 12])
    tab.set_time(850)
    tab.mouse(["mousePressed", "mouseReleased"], bee=5, y=24)
    tab.wait_for(f"JSON.parse({KEPT}).targets.length == 3")
    played = tab.run(f"JSON.parse({KEPT}).targets[2]")
    assert played == 5, f"a click on bee 5 played bee {played}"


# Lists the bees who have a point in their cell at which a press would go to something else.
COVERED_BEES = """[...document.querySelectorAll('.bee')].filter(bee => {
  const cell = bee.querySelector('.cell'), toScreen = cell.getScreenCTM()
  for (let x = -39; x <= 39; x += 6) for (let y = -45; y <= 45; y += 6) {
    if (!cell.isPointInFill(new DOMPoint(x, y))) continue
    const at = new DOMPoint(x, y).matrixTransform(toScreen)
    if (!bee.contains(document.elementFromPoint(at.x, at.y))) return true
  }
}).map(bee => bee.id)"""


def check_nothing_covers_a_cell(tab):
    # These show a preview with a cross, a stop signal, and the swarm's flight after a win.
    crowded = [14, 19, 17, 15, 15, 18, 19]
    for targets in [crowded, crowded + [17], [0, 5, 12, 15, 17, 10, 8, 26, 37, 23]]:
        tab.open_game(targets)
        tab.mouse(["mouseMoved"], bee=17)
        tab.wait_for("document.querySelector('.subject')")
        for milliseconds in [0, 150, 450, 850, 1250, 3000]:
            tab.set_time(milliseconds)
            covered = tab.run(COVERED_BEES)
            assert not covered, f"{milliseconds} ms after {targets}, something covers {covered}"


def in_chromium(*checks):
    chromium = (os.environ.get("CHROME") or os.environ.get("CHROME_PATH")
                or shutil.which("chromium") or sys.exit("this needs Chromium"))
    handler = functools.partial(QuietHandler, directory=os.environ["SITE"])
    server = http.server.ThreadingHTTPServer(("127.0.0.1", 0), handler)
    threading.Thread(target=server.serve_forever, daemon=True).start()
    with tempfile.TemporaryDirectory(ignore_cleanup_errors=True) as profile:
        tab = Tab(chromium, profile, f"http://127.0.0.1:{server.server_port}/?cluster=1&rival=friend")
        try:
            for check in checks:
                check(tab)
        finally:
            tab.browser.terminate()
            tab.browser.wait()


if __name__ == "__main__":
    in_chromium(check_nothing_covers_a_cell, check_click_beside_a_ripple)
