"""Runs the built server, and opens its page in Chromium with settings that a scene's tabs lack."""
import contextlib
import fcntl
import json
import os
import re
import shutil
import subprocess
import sys
import tempfile
import time
import urllib.request
import uuid

URL = os.environ["URL"]


def wait_for(what, find):
    """Returns the first thing that `find` gives that isn't empty or false."""
    give_up_at = time.monotonic() + 60
    while not (found := find()):
        assert time.monotonic() < give_up_at, f"gave up waiting for {what}"
        time.sleep(0.02)
    return found


def expect_all(*checks):
    """Each check yields what it looked at, what it found and what it expected. This reports every mistake."""
    mistakes = [
        f"{what}: {found}, and not {expected}" for check in checks for what, found, expected in check if found != expected
    ]
    if mistakes:
        sys.exit("\n".join(mistakes))


class Server:
    def __init__(self, folder):
        self.log_path = f"{folder}/log"
        settings = {**os.environ, "SMTP": "log", "DATA": f"{folder}/data"}
        with open(self.log_path, "w") as log:
            self.process = subprocess.Popen(os.environ["PROGRAM"], env=settings, stdout=log, stderr=log)

    def logged(self, pattern):
        with open(self.log_path) as log:
            return re.search(pattern, log.read())

    def joined(self, name):
        person, email = Person(), f"{uuid.uuid4()}@example.com"
        details = {"name": name, "email": email, "password": "a-password"}
        person.call("account/join", **details, code=None)

        # Other lines of the log may come between a mail's heading and its code.
        mail = wait_for("the mailed code", lambda: self.logged(rf'(?s)to "{email}".*?mail: +(\S+)\n'))
        person.call("account/join", **details, code=mail[1])
        return person


class Person:
    def __init__(self):
        self.cookies = {}

    def call(self, path, **arguments):
        headers = {
            "Content-Type": "application/json",
            "Idempotency-Key": str(uuid.uuid4()),
            "Origin": URL,
            "Cookie": "; ".join(f"{name}={value}" for name, value in self.cookies.items()),
        }
        request = urllib.request.Request(f"{URL}/_calls/{path}", json.dumps(arguments).encode(), headers)
        with urllib.request.urlopen(request, timeout=60) as reply:
            for cookie in reply.headers.get_all("Set-Cookie", []):
                name, value = cookie.split(";")[0].split("=", 1)
                self.cookies[name] = value
            return json.load(reply)

    def board(self, code):
        return self.call("board/show", code=code)


def gathered(people, pace="no_clock"):
    code = people[0].call("lobby/create", shore="lantern_head", pace=pace)
    for guest in people[1:]:
        guest.call("lobby/join", code=code)
    return code


def started(people, pace="no_clock", ruler=None):
    """Returns a game in which the host goes first, and holds `ruler` if that's given."""
    while True:
        code = gathered(people, pace)
        players = [seat["player"] for seat in people[0].board(code)["seats"]]
        people[0].call("lobby/start", code=code, players=players)
        board = people[0].board(code)
        if board["turn"] == 0 and ruler in (None, board["my_hand"]["ruler"]):
            return code


def play_out(people, code):
    """Plays all eight rounds, by pushing B and F out and then in. The coast ends as it began."""
    for number in range(8 * len(people)):
        push = {"point": [1, 5][number % 2], "direction": ["seaward", "inland"][number // 2 % 2]}
        people[number % len(people)].call("turns/push", code=code, moves=number, push=push)
    return code


def lock_guesses(person, code):
    board = person.board(code)
    guess = "two" if board["my_hand"]["ruler"] == "one" else "one"
    rulers = [None if seat == board["my_seat"] else guess for seat in range(len(board["seats"]))]
    person.call("turns/lock_guesses", code=code, rulers=rulers)


class Chromium:
    """Speaks the DevTools protocol, which Chromium reads from file 3 and writes to file 4."""

    def __init__(self, program, folder):
        (its_input, self.output), (self.input, its_output) = os.pipe(), os.pipe()

        def connect():
            copies = [fcntl.fcntl(end, fcntl.F_DUPFD, 10) for end in (its_input, its_output)]
            os.dup2(copies[0], 3)
            os.dup2(copies[1], 4)

        flags = ["--headless", "--remote-debugging-pipe", "--hide-scrollbars", f"--user-data-dir={folder}/profile"]

        # Repainting only part of a tile rounds a few colors differently, so the same screen could give two pictures.
        flags.append("--disable-partial-raster")
        if os.environ.get("STET_NO_BROWSER_SANDBOX"):
            flags.append("--no-sandbox")
        self.process = subprocess.Popen(
            [program, *flags], preexec_fn=connect, close_fds=False, stderr=subprocess.DEVNULL
        )
        os.close(its_input)
        os.close(its_output)
        self.unread, self.last_id = b"", 0

    def send(self, method, session=None, **params):
        self.last_id += 1
        message = {"id": self.last_id, "method": method, "params": params}
        if session:
            message["sessionId"] = session
        os.write(self.output, json.dumps(message).encode() + b"\0")
        while True:
            while b"\0" not in self.unread:
                more = os.read(self.input, 1 << 20)
                assert more, "Chromium has stopped"
                self.unread += more
            text, self.unread = self.unread.split(b"\0", 1)
            reply = json.loads(text)
            if reply.get("id") == self.last_id:
                assert "error" not in reply, f"{method}: {reply['error']}"
                return reply["result"]


class Tab:
    """A tab on a device of its own, where `person` is signed in, unless that's None."""

    def __init__(self, chromium, person):
        self.chromium = chromium
        device = chromium.send("Target.createBrowserContext")["browserContextId"]
        target = chromium.send("Target.createTarget", url="about:blank", browserContextId=device)["targetId"]
        self.session = chromium.send("Target.attachToTarget", targetId=target, flatten=True)["sessionId"]
        self.send("Page.enable")
        self.send("Emulation.setFocusEmulationEnabled", enabled=True)
        for name, value in person.cookies.items() if person else []:
            self.send("Network.setCookie", name=name, value=value, url=URL)
        self.set_theme()
        self.set_size(1280)

    def send(self, method, **params):
        return self.chromium.send(method, self.session, **params)

    def run(self, function, *arguments):
        """Calls a JavaScript function in the page."""
        call = f"({function})(...{json.dumps(arguments)})"
        reply = self.send("Runtime.evaluate", expression=call, returnByValue=True, awaitPromise=True)
        assert "exceptionDetails" not in reply, reply["result"].get("description")
        return reply["result"].get("value")

    def set_theme(self, scheme="light", forces_colors=False):
        features = {
            "prefers-color-scheme": scheme,
            "forced-colors": "active" if forces_colors else "none",
            "prefers-reduced-motion": "reduce",
        }
        self.send("Emulation.setEmulatedMedia", features=[{"name": k, "value": v} for k, v in features.items()])

    def set_size(self, width, text_percent=100):
        """The text's size is the browser's own setting, which media queries follow too."""
        self.width = width
        self.set_height(800)
        self.send("Page.setFontSizes", fontSizes={"standard": 16 * text_percent // 100})

    def set_height(self, height):
        self.send("Emulation.setDeviceMetricsOverride", width=self.width, height=height, deviceScaleFactor=1, mobile=False)

    def show_whole_page(self):
        """Lengthens the window until nothing is under its bars, and lets the page come to rest."""
        while hidden := self.run("() => document.documentElement.scrollHeight - innerHeight"):
            self.set_height(self.run("() => innerHeight") + hidden)
        self.run(
            """async () => {
              await new Promise(requestAnimationFrame)
              for (const animation of document.getAnimations()) animation.cancel()
            }"""
        )

    def look_away(self):
        """Takes the focus and the pointer off whatever has them."""
        self.run("() => document.activeElement.blur()")
        self.send("Input.dispatchMouseEvent", type="mouseMoved", x=0, y=0)

    def visit(self, path, showing):
        self.send("Page.navigate", url=URL + path)
        wait_for(path, lambda: self.run("() => document.readyState == 'complete' && !document.body.ariaBusy"))
        self.wait_for_text(showing)

    def wait_for_match(self, selector):
        wait_for(selector, lambda: self.run("selector => !!document.querySelector(selector)", selector))

    def wait_for_text(self, text):
        wait_for(repr(text), lambda: self.run("text => document.body?.innerText.includes(text)", text))

    def click(self, selector):
        """Clicks the middle of the first match, which nothing else may cover."""
        x, y = self.run(
            """selector => {
              const element = document.querySelector(selector)
              element.scrollIntoView({ block: "center" })
              const box = element.getBoundingClientRect()
              const middle = [box.x + box.width / 2, box.y + box.height / 2]
              if (!element.contains(document.elementFromPoint(...middle))) throw Error(`${selector} is covered`)
              return middle
            }""",
            selector,
        )
        for step in ("mousePressed", "mouseReleased"):
            self.send("Input.dispatchMouseEvent", type=step, x=x, y=y, button="left", clickCount=1)

    def texts(self, selector):
        """Each piece of text that shows in the matches, with a box for each of its lines. A dialog hides the rest."""
        return self.run(
            """selector => {
              // This leaves out a row that a list has scrolled away, and what's only there for screen readers.
              function isInView(box, element) {
                if (element == document.body) return true
                const frame = element.getBoundingClientRect(), clips = getComputedStyle(element).overflowY != "visible"
                if (clips && (frame.height <= 1 || box.bottom <= frame.top || box.top >= frame.bottom)) return false
                return isInView(box, element.parentElement)
              }

              const scope = document.querySelector("dialog[open]") ?? document.body
              const found = [], walker = document.createTreeWalker(scope, NodeFilter.SHOW_TEXT)
              for (let node; node = walker.nextNode();) {
                const parent = node.parentElement, range = new Range()
                if (!node.data.trim() || !parent.closest(selector)) continue
                if (!parent.checkVisibility({ visibilityProperty: true })) continue
                range.selectNode(node)
                const boxes = [...range.getClientRects()].filter(box => box.width >= 1 && isInView(box, parent)).map(box => box.toJSON())
                const isDisabled = !!parent.closest(":disabled, :disabled + *")
                if (boxes.length) found.push({ text: node.data.trim(), boxes, isDisabled })
              }
              return found
            }""",
            selector,
        )

    def picture(self):
        """The whole page, as a PNG in base 64."""
        self.show_whole_page()
        return self.send("Page.captureScreenshot", optimizeForSpeed=True)["data"]


@contextlib.contextmanager
def running():
    """Gives the server, and Chromium. The script is skipped if there's no Chromium."""
    names = [os.environ.get("CHROME_PATH"), "chromium", "chromium-browser", "google-chrome"]
    program = next(filter(None, map(shutil.which, filter(None, names))), None)
    if not program:
        with open(os.environ["SKIP_FILE"], "w") as reason:
            reason.write("Chromium wasn't found")
        sys.exit()

    with tempfile.TemporaryDirectory(ignore_cleanup_errors=True) as folder, contextlib.ExitStack() as stops:
        server, chromium = Server(folder), Chromium(program, folder)
        for process in (server.process, chromium.process):
            stops.callback(process.wait)
            stops.callback(process.terminate)
        wait_for("the server", lambda: server.logged("(?m)^ready"))
        yield server, chromium
