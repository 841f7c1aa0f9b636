#!/usr/bin/env python3
"""Drags pins in very few movements, and on a slow phone.

A page test can't slow its page, or let go anywhere but where it last moved to.
"""
import signal

from support.browser import serve_site
from support.visitor import AIM, MOMENTS, NOW, Hand, visit

signal.alarm(200)
page = serve_site()

with visit(page) as browser:
    mouse = Hand(browser, "mouse")
    browser.write("HI")
    mouse.report("press", browser.above(1))
    mouse.report("move", browser.above(60))
    browser.wait_for(AIM, 60)
    mouse.report("lift", browser.above(60))
    browser.wait_for(MOMENTS, {"HI": 60})
    mouse.trace([browser.above(moment) for moment in [60, 80, 100]], is_page_busy=False)
    browser.wait_for(MOMENTS, {"HI": 100})

    # A menu that opened in mid-drag would swallow the lift, and so may another window.
    mouse.report("press", browser.above(100))
    mouse.report("move", browser.above(30))
    assert browser.evaluate("""!document.querySelector('.pin').dispatchEvent(
      new MouseEvent('contextmenu', {bubbles: true, cancelable: true}))""")
    browser.evaluate("dispatchEvent(new Event('blur'))")
    browser.wait_for(AIM, None)
    mouse.report("lift", browser.above(30))
    browser.wait_for(MOMENTS, {"HI": 100})

with visit(page, 390, 800) as browser:
    finger = Hand(browser, "finger")
    written = {"WILL": 1, "YOU": 17, "MARRY": 90, "ME?": 37}
    for words in written:
        browser.write(words)

    browser.slow_down(6)
    for attempt in range(4):
        if attempt > 0:
            browser.click("[aria-label=Undo]")
        browser.wait_for(MOMENTS, written)
        finger.sweep([browser.above(1 + 9 * step / 12) for step in range(13)], seconds=0.2)
        browser.wait_for(MOMENTS, {**written, "WILL": 10})

    traded = {**written, "WILL": 90, "MARRY": 10}
    finger.sweep([browser.above(10), browser.above(90)], seconds=0.02)
    browser.wait_for(MOMENTS, traded)

    x, y = browser.above(17)
    finger.trace([(x + 5, y), (x + 7, y), (x + 7, y)], is_page_busy=False)
    browser.wait_for(NOW, 17)
    browser.wait_for(MOMENTS, traded)
