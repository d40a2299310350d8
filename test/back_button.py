#!/usr/bin/env python3
"""Checks the browser's Back button, which brings a page back as it was left. A page test loads it
afresh instead."""
import sys, time

sys.dont_write_bytecode = True
from moving_bees import in_chromium, visit

# The moment that's on show, and the Oak's and the Tower's head counts.
STATE = "[...document.querySelectorAll('#moment, .tally b')].map(one => one.textContent).join(' | ')"


def play(tab, *names):
    for name in names:
        bee = f"document.querySelector('.choice[aria-label*=\" {name}\"]')"
        tab.wait_for(bee)
        tab.run(f"{bee}.dispatchEvent(new MouseEvent('click', {{bubbles: true}}))")


def wait_for_state(tab, state):
    tab.wait_for(f"{STATE} == '{state}'")


def go_back(tab):
    tab.run("history.back()")
    time.sleep(1)

    # `load` marks the page that it leaves, so this is that same page.
    tab.wait_for("window.isOld")


def expect_state(tab, state):
    assert tab.run(STATE) == state, f"{tab.run(STATE)}, and not {state}"


def check_back_shows_the_kept_game(tab):
    visit(tab, "?cluster=1&rival=friend")
    play(tab, "Acacia", "Borage")
    wait_for_state(tab, "Moment 4 of 4 | 2 | 2")
    visit(tab, "")
    play(tab, "Dahlia", "Fennel", "Freesia", "Clover", "Camellia")
    go_back(tab)
    expect_state(tab, "Moment 11 of 11 | 7 | 8")
    assert "has caught up" in tab.run("document.body.innerText")
    play(tab, "Laurel")
    wait_for_state(tab, "Moment 13 of 13 | 13 | 9")
    visit(tab, "?cluster=1&rival=friend")
    expect_state(tab, "Moment 13 of 13 | 13 | 9")


def check_a_rival_who_was_thinking_replaces_nothing(tab):
    visit(tab, "?cluster=10&rival=cunning")
    play(tab, "Bryony")
    visit(tab, "")
    play(tab, "Fern", "Clover")
    wait_for_state(tab, "Moment 11 of 11 | 15 | 16")
    go_back(tab)
    time.sleep(3)
    visit(tab, "?cluster=10&rival=cunning")
    expect_state(tab, "Moment 11 of 11 | 15 | 16")


in_chromium(check_back_shows_the_kept_game, check_a_rival_who_was_thinking_replaces_nothing)
