#!/usr/bin/env python3
"""Writes two messages, kills Chromium, and expects them both when it's started again.

A page test can't do this, since it has no way to kill its browser.
"""
import signal
import tempfile
import time

from support.browser import serve_site
from support.visitor import CARDS, LESS_MOTION, visit

signal.alarm(150)
page = serve_site()

with tempfile.TemporaryDirectory(ignore_cleanup_errors=True) as folder:
    with visit(page, flags=LESS_MOTION, profile=folder) as browser:
        # Chromium puts its first change to localStorage on the disk after five seconds, and then
        # holds the next for about a minute.
        for word in ["ONE", "TWO"]:
            browser.write(word)
            time.sleep(7)

    with visit(page, flags=LESS_MOTION, profile=folder, cards=2) as browser:
        browser.wait_for(CARDS, ["Show “ONE”", "Show “TWO”"])
