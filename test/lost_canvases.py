#!/usr/bin/env python3
"""Has Chromium lose the built page's canvases, which no step of a page test can do."""
import functools, http.server, json, os, shutil, signal, subprocess, sys, tempfile, threading, time

# The page asks for frames only while something is going on, so counting them shows when it's still.
SPY = """
  let framesWanted = 0, restored = 0
  const requestFrame = window.requestAnimationFrame.bind(window)
  window.requestAnimationFrame = draw => {
    framesWanted++
    return requestFrame(time => { framesWanted--; draw(time) })
  }
  document.addEventListener("contextrestored", () => restored++, true)

  const canvases = () => [...document.querySelectorAll("canvas")]
  const frames = async count => { while (count--) await new Promise(requestFrame) }

  // This reads a copy, since reading a canvas itself would move it off the GPU.
  const checksum = canvas => {
    const pen = new OffscreenCanvas(canvas.width, canvas.height).getContext("2d")
    pen.drawImage(canvas, 0, 0)
    const pixels = new Int32Array(pen.getImageData(0, 0, canvas.width, canvas.height).data.buffer)
    return pixels.reduce((sum, pixel) => (sum * 31 + pixel) | 0, 0)
  }
"""


class QuietHandler(http.server.SimpleHTTPRequestHandler):
    def log_message(self, *_):
        pass


class Tab:
    """A tab of 1280x800, which is driven through the DevTools pipes."""

    def __init__(self, commands, replies):
        self.commands, self.replies = commands, replies
        self.unread, self.sent, self.session = b"", 0, {}
        target = self.call("Target.createTarget", url="about:blank")
        self.session = self.call("Target.attachToTarget", flatten=True, **target)
        screen = {"width": 1280, "height": 800, "deviceScaleFactor": 1, "mobile": False}
        self.call("Emulation.setDeviceMetricsOverride", **screen)
        self.call("Page.enable")
        self.call("Page.addScriptToEvaluateOnNewDocument", source=SPY)

    def visit(self, address):
        self.call("Page.navigate", url=address)
        self.wait_for_text("0 of 114 threads")

    def call(self, method, **params):
        self.sent += 1
        session = {} if method.startswith("Browser.") else self.session
        command = {"id": self.sent, "method": method, "params": params, **session}
        os.write(self.commands, json.dumps(command).encode() + b"\0")
        while True:
            while b"\0" not in self.unread:
                self.unread += os.read(self.replies, 65536) or sys.exit("Chromium has gone")
            line, self.unread = self.unread.split(b"\0", 1)
            reply = json.loads(line)
            if reply.get("id") == self.sent:
                assert "result" in reply, reply
                return reply["result"]

    def ask(self, code):
        reply = self.call("Runtime.evaluate", expression=code, awaitPromise=True, returnByValue=True)
        assert "exceptionDetails" not in reply, reply
        return reply["result"].get("value")

    def wait_for(self, condition):
        while not self.ask(condition):
            time.sleep(0.05)

    def wait_for_text(self, text):
        self.wait_for(f"document.body?.innerText.includes({json.dumps(text)})")

    def rest(self):
        self.wait_for("frames(2).then(() => framesWanted == 0)")

    def mouse(self, kind, x, y, buttons=0):
        button = "none" if kind == "mouseMoved" and not buttons else "left"
        self.call("Input.dispatchMouseEvent", type=kind, x=x, y=y, button=button, buttons=buttons)
        self.ask("frames(3)")

    def shown(self, after_frames=0):
        """Every canvas's pixels, the page's words, and the tool."""
        self.ask(f"frames({after_frames})")
        return self.ask("""({
          ...Object.fromEntries(canvases().map(canvas => [canvas.id, checksum(canvas)])),
          words: document.body.innerText,
          tool: document.querySelector(".tools [aria-pressed=true]").innerText,
        })""")


# Where the left fringes of two rows are, close to the cloth.
ROW_11, ROW_16 = (212, 266), (214, 324)


def pull_out(tab, fringe, name, count):
    tab.mouse("mousePressed", *fringe, buttons=1)
    tab.wait_for_text(name)
    tab.mouse("mouseMoved", 5, fringe[1], buttons=1)
    tab.wait_for_text(f"{count} of 114 threads")
    tab.mouse("mouseReleased", 5, fringe[1])
    tab.rest()


def expect_as_before(tab, before, situation):
    # Counting frames holds the page to well under a second, however busy this machine is.
    changed = [part for part, seen in tab.shown(after_frames=3).items() if seen != before[part]]
    assert not changed, f"{situation}, these aren't as they were: {changed}"


def test_restart_of_graphics(tab):
    pull_out(tab, ROW_11, "Gold weft", 1)
    before = tab.shown()
    tab.call("Browser.crashGpuProcess")
    tab.wait_for("restored == canvases().length")
    expect_as_before(tab, before, "After the graphics restarted")
    pull_out(tab, ROW_16, "Scarlet weft", 2)


def lose_each_canvas(tab, situation):
    """A browser may restore its canvases one by one, and each comes back blank, with a new pen."""
    before = tab.shown()
    for name in tab.ask("canvases().map(canvas => canvas.id)"):
        tab.ask(f"""{{
          const canvas = document.getElementById("{name}")
          canvas.dispatchEvent(new Event("contextlost"))
          canvas.getContext("2d").reset()
          canvas.dispatchEvent(new Event("contextrestored"))
        }}""")
        expect_as_before(tab, before, f"After #{name} was lost {situation}")


def test_every_canvas_by_itself(tab):
    lose_each_canvas(tab, "on a fresh blanket")
    pull_out(tab, ROW_11, "Gold weft", 1)
    tab.mouse("mouseMoved", *ROW_16)
    for tool in "23451":
        tab.call("Input.dispatchKeyEvent", type="keyDown", key=tool, text=tool)
        tab.call("Input.dispatchKeyEvent", type="keyUp", key=tool)
        tab.rest()
        lose_each_canvas(tab, f"while tool {tool} was pointing")

    tab.mouse("mousePressed", *ROW_16, buttons=1)
    tab.wait_for_text("Slack")
    while tab.shown() != tab.shown(after_frames=30):
        pass
    lose_each_canvas(tab, "while a thread was held")


def main():
    names = [os.environ.get("CHROME_PATH", ""), "chromium", "chromium-browser", "google-chrome"]
    chromium = next(filter(None, map(shutil.which, names)), None)
    if not chromium:
        with open(os.environ["SKIP_FILE"], "w") as reason:
            reason.write("Chromium isn't on the PATH")
        return

    signal.signal(signal.SIGALRM, lambda *_: sys.exit("The page kept this script waiting too long"))
    signal.alarm(300)
    site = functools.partial(QuietHandler, directory=os.environ["SITE"])
    server = http.server.ThreadingHTTPServer(("127.0.0.1", 0), site)
    threading.Thread(target=server.serve_forever, daemon=True).start()

    # Chromium reads commands from descriptor 3 and replies on 4. As root, it can't have a sandbox.
    with tempfile.TemporaryDirectory(ignore_cleanup_errors=True) as profile:
        flags = ["--headless", "--disable-gpu", "--remote-debugging-pipe"]
        flags += [f"--user-data-dir={profile}"] + (["--no-sandbox"] if os.geteuid() == 0 else [])
        command = ["sh", "-c", 'exec "$@" 3<&0 4>&1 >/dev/null 2>&1', "sh", chromium, *flags]
        browser = subprocess.Popen(command, stdin=subprocess.PIPE, stdout=subprocess.PIPE)
        try:
            tab = Tab(browser.stdin.fileno(), browser.stdout.fileno())
            for test in [test_every_canvas_by_itself, test_restart_of_graphics]:
                tab.visit(f"http://127.0.0.1:{server.server_port}/")
                test(tab)
        finally:
            browser.terminate()
            browser.wait()


main()
