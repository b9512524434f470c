#!/usr/bin/env python3
"""A covered game is the same picture whatever the player holds and guesses, in any theme or size of text."""
from harness import Tab, play_out, running, started

SETTINGS = [(scheme, is_forced, size) for scheme in ("light", "dark") for is_forced in (False, True) for size in (100, 150)]


def pictures(tab):
    tab.look_away()
    for scheme, is_forced, text_percent in SETTINGS:
        tab.set_theme(scheme, is_forced)
        tab.set_size(360, text_percent)
        yield tab.picture()


def screens(server, chromium, ruler, guess):
    people = [server.joined("Ann"), server.joined("Bo")]
    code = play_out(people, started(people, ruler=ruler))
    tab = Tab(chromium, people[0])
    tab.visit(f"/games/{code}", "Bo holds ruler")
    tab.click(f"[aria-label='Bo holds ruler {guess}']")
    tab.wait_for_match(".rival :checked")
    seen = {"uncovered": list(pictures(tab))}

    tab.click(".secret button")
    tab.wait_for_text("Covered up")
    seen["the guessing"] = list(pictures(tab))
    tab.visit(f"/games/{started(people, ruler=ruler)}", "Covered up")
    seen["a turn"] = list(pictures(tab))
    return seen


with running() as (server, chromium):
    first, second = screens(server, chromium, "one", 2), screens(server, chromium, "four", 3)
    for name in first:
        for setting, one, other in zip(SETTINGS, first[name], second[name]):
            assert (one == other) == (name != "uncovered"), f"{name}, with {setting}"
