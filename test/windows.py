#!/usr/bin/env python3
"""Makes a move in one window while another is busy opening a different puzzle, in Chromium.

A busy window doesn't see what others save meanwhile, which a page test can only imitate.
"""
import signal, sys, time

sys.dont_write_bytecode = True
from chromium import open_site

# How many times slower the second window's processor is, and the seconds until the move.
TRIES = [(1, 0.05), (1, 0.15), (4, 0.15), (4, 0.5), (4, 1.0)]

BUTTON = "[...document.querySelectorAll('button')].find(it => it.textContent.trim() == '%s')"
CELL = "document.querySelector('#cell-0')"


def wait_for_board(window, title):
    while not window.run(f"document.title.startsWith('{title} ') && !!{CELL}"):
        time.sleep(0.05)


signal.alarm(300)  # Chromium ends when its pipe closes.
for slowdown, delay in TRIES:
    with open_site() as browser:
        first = browser.open("?grade=bud&seed=1")
        wait_for_board(first, "Bud 1")
        first.run(CELL + ".dispatchEvent(new PointerEvent('pointerdown', { bubbles: true }))")
        second = browser.open("?grade=sprout")
        wait_for_board(second, "Sprout lesson")
        second.call("Emulation.setCPUThrottlingRate", rate=slowdown)
        second.visit("?grade=honey&seed=34")
        time.sleep(delay)
        first.run(BUTTON % "1" + ".click()")
        wait_for_board(second, "Honey 34")
        time.sleep(0.5)
        seen = first.run(f"[{CELL}.dataset.number, {BUTTON % 'Undo'}.disabled]")
        assert seen == ["1", False], (slowdown, delay, seen)

        first.visit("?grade=bud&seed=1")
        wait_for_board(first, "Bud 1")
        assert first.run(CELL + ".dataset.number") == "1", (slowdown, delay)
