#!/usr/bin/env python3
"""Stalls the page for one whole touch and part of the next, and expects the second to be followed.

The first is each kind of touch that leaves the rings as they were, and the second a line or a drag.
"""
import signal
import time

from support.browser import serve_site
from support.visitor import AIM, MOMENTS, Camera, Hand, visit

ZIGZAG = [(x, 300 + x % 20 * 2) for x in range(-120, 121, 10)]


def first_touches(browser):
    def there_and_back(x, y):
        return [(x + 10 * min(step, 12 - step), y) for step in range(13)]

    globe, pin, legend = Camera(browser).to_window(-40, 40), browser.above(1), browser.box(".now")
    return {
        "a tap on the globe": [globe] * 2,
        "a tap on the legend": [(legend["x"] + 5, legend["y"] + 8)] * 2,
        "a stroke on the globe": there_and_back(*globe),
        "a drag of a pin": there_and_back(*pin),
        "a slide along the bars": there_and_back(pin[0], pin[1] + 25),
    }


def touch_twice(browser, stall, first, second):
    """Leaves the finger down at the end of the second."""
    finger = Hand(browser, "finger")
    browser.stall(stall)
    finger.sweep(first, seconds=0.3)
    time.sleep(0.15)
    finger.sweep(second, seconds=0.6, lift=False)
    return finger


def watch_moves(browser):
    """Begins anew to count each pointer's moves, before the page's own code can hear them."""
    browser.evaluate("""
      window.strokes = {}
      window.watch ??= event => {
        const stroke = strokes[event.pointerId] ??= {moves: 0}
        stroke.moves += event.getCoalescedEvents().length
        stroke.isLifted = event.type == 'pointerup'
      }
      for (const type of ['pointermove', 'pointerup']) addEventListener(type, watch, true)
    """)


def withheld_moves(browser, sent):
    """Whether the browser reported a lift, but not all the moves of its stroke.

    Chromium drops the moves that come between the page's answers to one touch's end and the next
    one's start. No page can tell that from a quicker hand. `sent` is for the latest strokes.
    """
    strokes = browser.evaluate("Object.values(strokes)")[-len(sent):]
    return any(stroke["isLifted"] and stroke["moves"] < moves for stroke, moves in zip(strokes, sent))


def check_line(browser, stall, name, first):
    camera, before = Camera(browser), browser.lines_of("“HI”")
    path = [camera.to_window(*point) for point in ZIGZAG]
    for _ in range(3):
        watch_moves(browser)
        touch_twice(browser, stall, first, path).report("lift", path[-1])
        drawn = browser.wait_for_lines("“HI”", len(before) + 1)[len(before):]
        browser.click("[aria-label=Undo]")
        if not withheld_moves(browser, [len(path) - 1]):
            break
    assert drawn == [ZIGZAG], f"After {name}, a line of {len(ZIGZAG)} positions has only {drawn}."


def check_drag(browser, stall, first):
    path = [browser.above(moment) for moment in range(1, 98, 4)]
    finger = touch_twice(browser, stall, first, path)

    # Moving on, once the page has caught up, shows whether it still has hold of the pin.
    browser.settle()
    finger.report("move", browser.above(101))
    finger.report("move", browser.above(105))
    browser.wait_for(AIM, 105)
    finger.report("lift", browser.above(105))
    browser.wait_for(MOMENTS, {"HI": 105})
    browser.click("[aria-label=Undo]")


signal.alarm(300)
with visit(serve_site(), 390, 600) as browser:
    browser.write("HI")
    browser.wait_until_still()
    for name, first in first_touches(browser).items():
        for stall in [0.55, 0.7, 0.85]:
            check_line(browser, stall, name, first)
        check_drag(browser, 0.7, first)
