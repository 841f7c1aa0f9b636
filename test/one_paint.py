#!/usr/bin/env python3
"""Gives the page a backlog of each kind of input, and expects one painting at most in each frame.

A painting takes a slow phone as long as the gap between two strokes. One for each event would put
the page ever further behind the finger, and Chromium drops some of the moves of a page that's behind.
"""
import signal

from support.browser import serve_site
from support.visitor import Camera, Hand, visit

# Each painting of the dust begins by resetting its brush.
COUNT_PAINTINGS = """
  window.paintings = [0]
  const brush = document.querySelector('#dust').getContext('2d'), reset = brush.reset.bind(brush)
  brush.reset = () => { paintings[paintings.length - 1]++; reset() }
  const count = () => { paintings.push(0); requestAnimationFrame(count) }
  count()
"""

signal.alarm(200)
with visit(serve_site(), 390, 600) as browser:
    browser.write("HI")
    browser.wait_until_still()
    browser.evaluate(COUNT_PAINTINGS)
    camera = Camera(browser)
    lines = [[camera.to_window(x + step, 300) for step in [0, 20, 40]] for x in [-100, 0, 100]]
    drags = [[browser.above(moment) for moment in path] for path in [[1, 60], [60, 30], [30, 1]]]

    for kind in ["finger", "mouse"]:
        for name, strokes in [("lines", lines), ("drags", drags)]:
            browser.evaluate("paintings = [0]")
            browser.stall(0.25)
            for stroke in strokes[:-1]:
                Hand(browser, kind).sweep(stroke, seconds=0)
            Hand(browser, kind).trace(strokes[-1], is_page_busy=False)
            browser.wait_until_still()
            most = browser.evaluate("Math.max(...paintings)")
            assert most == 1, f"A {kind}'s {name} were painted {most} times in one frame."
