"""A visitor's window and hand, for the scripts in test/."""
import contextlib
import math
import re
import tempfile
import time

from support.browser import Browser

CARDS = "[...document.querySelectorAll('.show')].map(card => card.ariaLabel).sort()"
MOMENTS = r"""Object.fromEntries([...document.querySelectorAll('.show')].map(
  card => [card.ariaLabel.slice(6, -1), +card.dataset.tip.match(/\d+/)]))"""
NOW = r"+document.querySelector('.now').textContent.match(/\d+/)"
AIM = "+document.querySelector('.aim')?.textContent || null"

LESS_MOTION = ["--force-prefers-reduced-motion"]


def outline_of(card):
    return f"""document.querySelector('[aria-label="Show {card}"] path')?.getAttribute('d')"""


class Visit(Browser):
    def box(self, selector):
        return self.evaluate(f"document.querySelector('{selector}').getBoundingClientRect().toJSON()")

    def boxes(self, selector):
        return self.evaluate(
            f"[...document.querySelectorAll('{selector}')].map(it => it.getBoundingClientRect().toJSON())")

    def click(self, selector):
        self.evaluate(f"document.querySelector('{selector}').click()")

    def write(self, words):
        self.evaluate("document.querySelector('.words input').focus()")
        self.call("Input.insertText", text=words)
        self.evaluate("document.querySelector('.words button').click()")
        self.wait_for(f"{CARDS}.includes('Show “{words}”')".replace("<3", "♥"), True)

    def slow_down(self, times):
        self.call("Emulation.setCPUThrottlingRate", rate=times)

    def stall(self, seconds):
        """Keeps the page busy, and doesn't wait for it."""
        self.send("Runtime.evaluate", expression=f"for (const end = Date.now() + {seconds * 1000}; Date.now() < end;);")

    def settle(self):
        self.evaluate("new Promise(done => requestAnimationFrame(() => setTimeout(done)))")

    def wait_until_still(self):
        """Waits for the playhead to stop gliding, and for the style sheet's fades to end."""
        self.wait_for("""(async () => {
          const playhead = document.querySelector('.playhead'), left = playhead.style.left
          for (let frame = 0; frame < 3; frame++) await new Promise(requestAnimationFrame)
          return playhead.style.left == left && document.getAnimations().length == 0
        })()""", True)

    def look(self, box):
        """The colors that the screen shows in a box, as rows of (red, green, blue)."""
        clip = {side: round(box[side]) for side in ["x", "y", "width", "height"]}
        png = self.call("Page.captureScreenshot", clip={**clip, "scale": 1})["result"]["data"]
        width, height = clip["width"], clip["height"]
        levels = self.evaluate(f"""(async () => {{
          const png = Uint8Array.from(atob('{png}'), letter => letter.charCodeAt(0))
          const brush = new OffscreenCanvas({width}, {height}).getContext('2d')
          brush.drawImage(await createImageBitmap(new Blob([png])), 0, 0)
          return [...brush.getImageData(0, 0, {width}, {height}).data]
        }})()""")
        colors = [tuple(levels[at:at + 3]) for at in range(0, len(levels), 4)]
        return [colors[at:at + width] for at in range(0, len(colors), width)]

    def above(self, moment):
        """The place on the timeline that a pin's head has at this moment."""
        strip = self.box(".timeline")
        return strip["x"] + strip["width"] * (moment - 0.5) / 127, strip["y"] + 5

    def lines_of(self, card):
        """A message's lines, as its card draws them, in the rings' own coordinates."""
        path = self.evaluate(outline_of(card))
        return [[(int(x), int(y)) for x, y in re.findall(r"(-?\d+) (-?\d+)", line)]
                for line in (path or "").split("M")[1:]]

    def wait_for_lines(self, card, count):
        """Waits until a message has just this many lines, and returns them."""
        self.wait_for(f"{outline_of(card)}?.match(/M/g).length", count)
        return self.lines_of(card)


@contextlib.contextmanager
def visit(page, width=1280, height=800, pixel_ratio=1, flags=(), profile=None, cards=3):
    """Opens the page on a screen that can be touched, and waits for its cards. The greeting has three.

    The browser is new, unless `profile` names a folder that an earlier visit used.
    """
    with tempfile.TemporaryDirectory(ignore_cleanup_errors=True) as folder:
        with Visit(profile or folder, flags) as browser:
            browser.call("Emulation.setDeviceMetricsOverride", width=width, height=height,
                         deviceScaleFactor=pixel_ratio, mobile=width < 500)
            browser.call("Emulation.setTouchEmulationEnabled", enabled=True)
            browser.call("Page.navigate", url=page)
            browser.wait_for(f"{CARDS}.length", cards)
            yield browser


class Camera:
    """Where a place in the rings' plane is in the window."""

    def __init__(self, browser):
        stage = browser.box(".stage")
        width, height = round(stage["width"]), round(stage["height"])
        self.middle = complex(stage["x"] + width / 2, stage["y"] + height / 2)
        self.squash = min(max(height / width, 0.46), 0.8)
        self.scale = min(0.98 * width / 820, 0.95 * height / (820 * self.squash))

    def to_window(self, x, y):
        place = self.middle + complex(x, y * self.squash) * self.scale * math.e ** -0.09j
        return place.real, place.imag


class Hand:
    """A "mouse", a "pen" or a "finger"."""

    def __init__(self, browser, kind):
        self.browser, self.kind = browser, kind

    def report(self, step, place, wait=True):
        send, (x, y) = self.browser.call if wait else self.browser.send, place
        if self.kind == "finger":
            kind = {"press": "touchStart", "move": "touchMove", "lift": "touchEnd"}[step]
            send("Input.dispatchTouchEvent", type=kind, touchPoints=[{"x": x, "y": y, "id": 1}])
        else:
            kind = {"press": "mousePressed", "move": "mouseMoved", "lift": "mouseReleased"}[step]
            send("Input.dispatchMouseEvent", type=kind, x=x, y=y, pointerType=self.kind,
                 button="left", buttons=int(step != "lift"), clickCount=int(step != "move"))

    def sweep(self, places, seconds, lift=True):
        """Presses at the first place, and moves through the rest on time, however the page lags."""
        self.report("press", places[0], wait=False)
        for place in places[1:]:
            time.sleep(seconds / (len(places) - 1))
            self.report("move", place, wait=False)
        if lift:
            self.report("lift", places[-1], wait=False)

    def trace(self, places, is_page_busy):
        """Presses at the first place, and lets go at the last with no move to it reported.

        Either the page hears each move by itself, or it's busy until the hand has finished.
        """
        if is_page_busy:
            self.browser.stall(0.25)
        self.report("press", places[0], wait=not is_page_busy)
        for place in places[1:-1]:
            self.report("move", place, wait=not is_page_busy)
        self.report("lift", places[-1])
        self.browser.settle()
