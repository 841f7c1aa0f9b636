#!/usr/bin/env python3
"""Drags a pin along generated paths by each kind of hand, and expects it where the hand let go.

That's whether the page keeps up or not, and a page test can't get ahead of its page.
"""
import math
import random
import signal

from support.browser import serve_site
from support.visitor import AIM, MOMENTS, NOW, Hand, visit

SLIP = 4
chance = random.Random(1)


def paths(browser, home):
    """Each begins on the pin at `home`, though not in its middle."""
    def near(place, reach):
        return tuple(along + chance.uniform(-reach, reach) for along in place)

    def anywhere():
        return near(browser.above(chance.randint(1, 127)), 12)

    x, y = browser.above(home)
    start = (x + 6, y)
    for moves in [0, 1, 5]:
        yield [start] + [anywhere() for _ in range(moves + 1)]
    yield [start, browser.above(chance.choice([-3, 130]))]
    yield [start, near(start, 2.8), near(start, 2.8)]

    # It's a drag even though it ends within a slip of where it began.
    yield [start, near(start, 1), anywhere(), near(start, 1), near(start, 1)]


def moment_under(browser, place):
    strip = browser.box(".timeline")
    return min(max(math.ceil((place[0] - strip["x"]) / strip["width"] * 127), 1), 127)


def check_drops(browser, hand, written, is_page_busy):
    home = written["SAM"]
    for path in paths(browser, home):
        is_drag = any(math.dist(path[0], place) > SLIP for place in path)
        to = moment_under(browser, path[-1]) if is_drag else home
        hand.trace(path, is_page_busy)
        found = browser.evaluate(f"[{MOMENTS}, {NOW}, {AIM}]")
        expected = [{"HI": home if to == 1 else 1, "SAM": to}, to, None]
        assert found == expected, f"A {hand.kind} gave {found}, and not {expected}. {is_page_busy=}"
        if to != home:
            browser.click("[aria-label=Undo]")
        browser.wait_for(MOMENTS, written)


def check_number(browser, hand, home):
    hand.report("press", browser.above(home))
    for moment in [home - 20, *chance.sample(range(1, 128), 3), home]:
        hand.report("move", browser.above(moment))
        browser.wait_for(AIM, moment)
    hand.report("lift", browser.above(home))


signal.alarm(300)
with visit(serve_site(), 390, 600) as browser:
    browser.write("HI")
    browser.write("SAM")
    written = browser.evaluate(MOMENTS)
    for kind in ["mouse", "finger", "pen"]:
        hand = Hand(browser, kind)
        check_drops(browser, hand, written, is_page_busy=True)
        check_drops(browser, hand, written, is_page_busy=False)
        check_number(browser, hand, written["SAM"])
