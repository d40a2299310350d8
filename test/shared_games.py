#!/usr/bin/env python3
"""Checks the built site with what a page test lacks: a real worker, and a clipboard that refuses."""
import sys

sys.dont_write_bytecode = True
from moving_bees import in_chromium, visit

# Of 1,500 games between computer scouts, this one's last chance took the longest to find.
SLOWEST = ("?cluster=283&rival=friend"
           "&moves=Erica-Hazel-Freesia-Ivy-Juniper-Fern-Nettle-Myrtle-Fern-Zinnia-Willow")


def button(label):
    return f"[...document.querySelectorAll('button')].find(one => one.textContent == '{label}')"


def text(selector):
    return f"document.querySelector('{selector}')?.textContent"


def check_page_is_usable_during_the_search(tab):
    visit(tab, SLOWEST)
    for label, moment in [("Back", 16), ("Last", 17)]:
        tab.run(f"{button(label)}.click()")
        tab.wait_for(f"{text('#moment')} == 'Moment {moment} of 17'")
    assert tab.run(text("#last-chance")).startswith("Looking for"), "the steps waited for the search"
    tab.wait_for(button("Show me"))
    found = tab.run(text("#last-chance"))
    assert found == "The Oak's last chance was in round 3: 4 of 18 moves held out.", found


def check_link_is_shown_if_copying_fails(tab):
    for clipboard in ["{writeText: () => Promise.reject(new Error('no'))}", "undefined"]:
        visit(tab, SLOWEST)
        tab.run(f"void Object.defineProperty(navigator, 'clipboard', {{value: {clipboard}}})")
        tab.run(f"{button('Copy link')}.click()")
        tab.wait_for(text("#link"))
        assert tab.run(text("#link")) == tab.address, tab.run(text("#link"))

        # It goes once it's no longer the game's link.
        tab.run(f"{button('Another swarm')}.click()")
        tab.wait_for(f"!{text('#link')}")


in_chromium(check_page_is_usable_during_the_search, check_link_is_shown_if_copying_fails)
