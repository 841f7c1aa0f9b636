#!/usr/bin/env python3
"""Draws generated lines by each kind of hand, and expects them to be just where the hand went.

That's whether the page keeps up or not, and a page test can't get ahead of its page.
"""
import itertools
import math
import random
import signal

from support.browser import serve_site
from support.visitor import Camera, Hand, visit

NIB = 2.8
chance = random.Random(1)


def near(x, y, reach):
    return x + chance.randint(-reach, reach), y + chance.randint(-reach, reach)


def scribble(start):
    """Has leaps, sharp turns, and steps on both sides of the nib's width."""
    places = [start]
    for _ in range(chance.randint(0, 10)):
        places.append(near(*places[-1], chance.choice([2, 4, 20])))
    return places + [near(*places[-1], 30)]


def strokes():
    """Gives where the hand went before it reached the rings, and where it went from there."""
    globe, sky = (lambda: near(0, 40, 40)), (lambda: near(-390, 290, 15))
    yield [], scribble(near(0, 290, 60))
    yield [], [near(0, 290, 60), near(100, 290, 40)]
    yield [globe(), globe(), globe()], scribble(near(0, 290, 60))
    yield [sky(), sky()], scribble(near(-100, 290, 40))

    # The hand is so quick that none of its positions is on the rings.
    yield [globe(), globe()], [sky()]


def line_for(approach, rest):
    line = []
    for place in approach[-1:] + rest:
        if not line or math.dist(line[-1], place) >= NIB:
            line.append(place)
    return line


def check(browser, kind, is_page_busy):
    camera, before = Camera(browser), browser.lines_of("“HI”")
    for approach, rest in strokes():
        Hand(browser, kind).trace([camera.to_window(*place) for place in approach + rest], is_page_busy)
        drawn, expected = browser.lines_of("“HI”")[len(before):], [line_for(approach, rest)]
        assert drawn == expected, f"A {kind} went through {expected}, but drew {drawn}. {is_page_busy=}"
        browser.click("[aria-label=Undo]")
        assert browser.lines_of("“HI”") == before


signal.alarm(300)
with visit(serve_site(), 700, 600) as browser:
    browser.write("HI")
    for kind, is_page_busy in itertools.product(["mouse", "finger", "pen"], [True, False]):
        check(browser, kind, is_page_busy)

    # Over plain HTTP, a browser reports only the latest position.
    browser.evaluate("delete PointerEvent.prototype.getCoalescedEvents")
    check(browser, "mouse", is_page_busy=False)
