#!/usr/bin/env python3
"""Holds back the clipboard's answer to Share, and checks the notice about an unsent reply.

A page test can't do this, since its page stands still while a fake clipboard waits.
"""
import signal

from support.browser import serve_site
from support.visitor import CARDS, LESS_MOTION, visit

NOTICE = "document.querySelector('.unsent').textContent"
UNSENT = "Not saved or sent. Share to keep it."

# Each has one line, at moment 10 or 11.
FIRST_LINK, SECOND_LINK = "#rings=AQEJAgAAAQACf_jHf_mP", "#rings=AQEKAgAAAQACf_jHf_mP"

HOLD_CLIPBOARD = """
  navigator.clipboard.write = navigator.clipboard.writeText =
    () => new Promise(resolve => window.answerCopy = resolve)
"""


def begin_share(browser):
    browser.wait_for("document.querySelectorAll('.toast').length", 0)
    browser.evaluate("window.answerCopy = null")
    browser.click(".share")
    browser.wait_for("answerCopy != null", True)


def finish_share(browser):
    browser.evaluate("answerCopy()")
    browser.wait_for("document.querySelectorAll('.toast').length", 1)


signal.alarm(150)
with visit(serve_site() + FIRST_LINK, flags=LESS_MOTION, cards=1) as browser:
    browser.evaluate(HOLD_CLIPBOARD)

    # A copy counts once it's done, and only for the rings that it holds.
    browser.write("YES")
    begin_share(browser)
    browser.wait_for(NOTICE, UNSENT)
    browser.write("NO")
    finish_share(browser)
    browser.wait_for(NOTICE, UNSENT)
    browser.click("[aria-label=Undo]")
    browser.wait_for(NOTICE, "")

    # A link that's opened in the meantime hasn't been written on.
    begin_share(browser)
    browser.evaluate(f"location.hash = '{SECOND_LINK}'")
    browser.wait_for(f"{CARDS}.length", 1)
    finish_share(browser)
    browser.wait_for(NOTICE, "")
