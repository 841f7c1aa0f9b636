#!/usr/bin/env python3
"""Crashes Chromium's graphics process, and expects the whole picture back by itself.

A page test has no way to make its browser lose a canvas.
"""
import signal

from support.browser import serve_site
from support.visitor import MOMENTS, NOW, visit

ACCELERATED = ["--enable-gpu", "--use-angle=swiftshader", "--enable-unsafe-swiftshader",
               "--ignore-gpu-blocklist", "--enable-gpu-rasterization", "--disable-gpu-process-crash-limit"]

# Notes how long each canvas waits for its painting to begin, once it's restored.
WATCH = """
  window.waits = {}
  const restored = {}
  addEventListener('contextrestored', event => restored[event.target.id] = performance.now(), true)
  for (const paint of ['fill', 'stroke', 'drawImage']) {
    const plain = CanvasRenderingContext2D.prototype[paint]
    CanvasRenderingContext2D.prototype[paint] = function (...parts) {
      const id = this.canvas.id
      if (restored[id]) waits[id] = performance.now() - restored[id]
      delete restored[id]
      return plain.apply(this, parts)
    }
  }
"""


def restart_graphics(browser):
    browser.evaluate("waits = {}")
    tab, browser.tab = browser.tab, {}
    browser.call("Browser.crashGpuProcess")
    browser.tab = tab
    browser.wait_for("Object.keys(waits).sort()", ["backdrop", "dust", "glow"])
    assert max(browser.evaluate("Object.values(waits)")) < 1000


def look_alike(picture, other):
    """A new graphics process rounds a few colors the other way."""
    return all(abs(level - twin) <= 2
               for rows in zip(picture, other) for colors in zip(*rows) for level, twin in zip(*colors))


signal.alarm(300)
page = serve_site()

with visit(page, flags=ACCELERATED) as browser:
    browser.write("HI")
    browser.wait_until_still()
    middle = {"x": 400, "y": 200, "width": 320, "height": 380}
    picture = browser.look(middle)
    browser.evaluate(WATCH)
    restart_graphics(browser)
    assert look_alike(browser.look(middle), picture)
    state = browser.evaluate(f"[{MOMENTS}, {NOW}, document.querySelector('.play').textContent]")
    assert state == [{"HI": 1}, 1, "Play"]
    browser.click("[aria-label=Undo]")
    browser.wait_for(MOMENTS, {})

with visit(page, flags=ACCELERATED) as browser:
    browser.write("HI")
    browser.wait_until_still()
    globe = {"x": 560, "y": 170, "width": 100, "height": 100}
    picture = browser.look(globe)
    browser.evaluate(WATCH)
    browser.click(".play")
    for _ in range(2):
        restart_graphics(browser)
        assert look_alike(browser.look(globe), picture)
        browser.wait_for(f"{NOW} != {browser.evaluate(NOW)}", True)
