#!/usr/bin/env python3
"""Wipes any of the page's canvases, restores them in any order, and expects the same pixels back.

A real restart takes them all, in an order of its own, so this acts one out.
"""
import itertools
import signal

from support.browser import serve_site
from support.visitor import visit

PICTURE = """Promise.all([...document.querySelectorAll('canvas')].map(async canvas => [canvas.id,
  new Uint32Array(await crypto.subtle.digest('SHA-1', new TextEncoder().encode(canvas.toDataURL())))[0]]))"""


def wipe(browser, canvases):
    browser.evaluate(f"{list(canvases)}.forEach(id => document.getElementById(id).getContext('2d').reset())")


signal.alarm(300)
with visit(serve_site(), 500, 500) as browser:
    browser.write("HI")
    browser.wait_until_still()
    picture = browser.evaluate(PICTURE)
    canvases = [canvas for canvas, _ in picture]
    assert canvases

    for count in range(1, len(canvases) + 1):
        for lost in itertools.permutations(canvases, count):
            for at, canvas in enumerate(lost):
                # Whatever is painted on a canvas that's still lost goes nowhere.
                wipe(browser, lost[at:])
                browser.evaluate(f"document.getElementById('{canvas}').dispatchEvent(new Event('contextrestored'))")
                browser.settle()
            assert browser.evaluate(PICTURE) == picture, f"The picture isn't back after losing {lost}."
