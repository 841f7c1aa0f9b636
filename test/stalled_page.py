#!/usr/bin/env python3
"""Stalls the page for one whole touch and part of the next, and expects the second to be whole."""
import signal
import time

from support.browser import serve_site
from support.visitor import Camera, Hand, visit

ZIGZAG = [(x, 300 + x % 20 * 2) for x in range(-120, 121, 10)]
LINES = "document.querySelector('.show path').getAttribute('d').match(/M/g).length"

signal.alarm(200)
with visit(serve_site(), 390, 600) as browser:
    browser.write("HI")
    browser.wait_until_still()
    camera, finger, before = Camera(browser), Hand(browser, "finger"), browser.lines_of("“HI”")

    for stall in [0.5, 0.55, 0.6, 0.65, 0.7, 0.75, 0.8, 0.85]:
        browser.stall(stall)
        finger.sweep([camera.to_window(x, 40) for x in range(-60, 61, 10)], seconds=0.3)
        time.sleep(0.15)
        finger.sweep([camera.to_window(*point) for point in ZIGZAG], seconds=0.6)
        browser.wait_for(LINES, len(before) + 1)
        drawn = browser.lines_of("“HI”")[len(before):]
        assert drawn == [ZIGZAG], f"Of {len(ZIGZAG)} positions, the line has only {drawn}."
        browser.click("[aria-label=Undo]")
