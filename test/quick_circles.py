#!/usr/bin/env python3
"""Draws four quick circles on a slow phone, and expects each to keep its shape.

A page test can't do this, since it waits for the page after every move.
"""
import math
import signal
import time

from support.browser import serve_site
from support.visitor import CARDS, Camera, Hand, visit

SIXTH = "the ember drawing"


def circle_round(x, y):
    return [(x + 22 * math.cos(step * math.tau / 24), y + 22 * math.sin(step * math.tau / 24))
            for step in range(25)]


signal.alarm(200)
with visit(serve_site(), 390, 750, pixel_ratio=3) as browser:
    for words in ["HAPPY BIRTHDAY", "WILL YOU MARRY ME?", "I <3 YOU", "SEE YOU ON TITAN", "LOVE, SAM"]:
        browser.write(words)
    browser.click(".new")

    camera = Camera(browser)
    circles = [circle_round(*camera.to_window(x, math.sqrt(300**2 - x**2))) for x in [-180, -60, 60, 180]]
    browser.slow_down(4)
    for circle in circles:
        Hand(browser, "finger").sweep(circle, seconds=0.4)
        time.sleep(0.15)
    browser.slow_down(1)

    lines = browser.wait_for_lines(SIXTH, 4)
    for circle, line in zip(circles, lines):
        stray = max(min(math.dist(place, camera.to_window(*point)) for point in line) for place in circle)
        assert stray <= 2, f"A line of {len(line)} points strays {stray:.1f} pixels from its circle."

    time.sleep(1)
    browser.evaluate("window.isOld = true")
    browser.call("Page.reload")
    browser.wait_for(f"!window.isOld && {CARDS}.length", 6)
    assert browser.lines_of(SIXTH) == lines
