#!/usr/bin/env python3
"""Looks at the page with forced colors, dark and light.

A page test can't force colors, and reads only a canvas's pixels.
"""
import itertools
import math
import signal

from support.browser import serve_site
from support.visitor import visit

TINTS = [tuple(bytes.fromhex(tint)) for tint in ["ffd489", "8fdcff", "ff9fbd", "9af2c0", "c6a9ff", "ff9a66"]]

# What WCAG asks of a graphic.
ENOUGH_CONTRAST = 3


def contrast(*colors):
    def luminance(color):
        levels = (it / 3294 if it <= 10 else ((it / 255 + 0.055) / 1.055) ** 2.4 for it in color)
        return sum(level * weight for level, weight in zip(levels, [0.2126, 0.7152, 0.0722])) + 0.05

    return max(map(luminance, colors)) / min(map(luminance, colors))


def use_theme(browser, theme):
    features = {"forced-colors": "active", "prefers-color-scheme": theme} if theme else {}
    browser.call("Emulation.setEmulatedMedia",
                 features=[{"name": name, "value": value} for name, value in features.items()])
    browser.wait_until_still()


def check_timeline(browser):
    strip = browser.box(".timeline")
    rows = browser.look({**strip, "x": strip["x"] - 10, "width": strip["width"] + 10})

    def column_through(box):
        return [row[int(box["x"] + box["width"] / 2) - round(strip["x"] - 10)] for row in rows]

    background = rows[-2][0]
    marks = browser.boxes(".pin")
    bars = [bar for bar in browser.boxes(".bars span")
            if all(abs(bar["x"] - pin["x"] - pin["width"] / 2) > 15 for pin in marks)]
    for bar in bars:
        below_the_star = column_through(bar)[14:]
        height = sum(contrast(color, background) >= ENOUGH_CONTRAST for color in below_the_star)
        assert abs(height - bar["height"]) <= 2, f"A bar {bar['height']:.0f} pixels tall shows {height}."

    colors = [column_through(bars[0])[-2], column_through(browser.box(".playhead"))[-2]]
    colors += [column_through(pin)[5] for pin in marks]
    assert all(contrast(color, background) >= ENOUGH_CONTRAST for color in colors), (colors, background)
    assert all(math.dist(*pair) >= 80 for pair in itertools.combinations(colors, 2)), colors


def check_swatches(browser):
    def color_of(box):
        return browser.look(box)[5][round(box["width"] / 2) - 2]

    assert color_of(browser.box(".color .swatch")) == TINTS[1]
    assert [color_of(box) for box in browser.boxes(".choice .swatch")] == TINTS


# One of each kind of element that holds no words and no other element. The picture keeps its colors.
FIND_MARKS = """window.marks = Object.fromEntries([...document.querySelectorAll('main :not(canvas, svg *)')]
  .filter(it => it.matches('svg') || !(it.children.length || it.textContent))
  .filter(it => it.checkVisibility({opacityProperty: true}) && it.getBoundingClientRect().height > 1)
  .map(it => [[it.parentElement, it].map(part => part.classList[0] ?? part.localName).join(' '), it]))"""


def contrast_of(browser, mark):
    """The most that a pixel changes when the mark is hidden."""
    box = browser.evaluate(f"marks['{mark}'].getBoundingClientRect().toJSON()")
    looks = []
    for opacity in ["0", ""]:
        browser.evaluate(f"marks['{mark}'].style.opacity = '{opacity}'")
        looks.append(itertools.chain(*browser.look(box)))
    return max(contrast(*pair) for pair in set(zip(*looks)))


def check_every_mark(browser):
    """Whatever can be seen in the ordinary look has to stand out in a theme."""
    browser.evaluate(FIND_MARKS)
    use_theme(browser, None)
    seen = [mark for mark in browser.evaluate("Object.keys(marks)") if contrast_of(browser, mark) > 1.5]
    assert {"bars span", "timeline pin", "timeline playhead", "choice swatch"} <= set(seen), seen
    for theme in ["dark", "light"]:
        use_theme(browser, theme)
        faint = [mark for mark in seen if contrast_of(browser, mark) < ENOUGH_CONTRAST]
        assert not faint, f"In the {theme} theme, these can't be seen: {faint}"


signal.alarm(300)
with visit(serve_site()) as browser:
    browser.write("HI")
    browser.write("SAM")
    browser.click(".color")
    check_every_mark(browser)
    browser.click(".color")
    for theme in ["dark", "light"]:
        use_theme(browser, theme)
        check_timeline(browser)
        browser.click(".color")
        browser.wait_until_still()
        check_swatches(browser)
        browser.click(".color")
