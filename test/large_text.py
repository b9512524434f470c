#!/usr/bin/env python3
"""With the browser's text at up to 150%, every screen fits and can be read."""
from harness import Tab, expect_all, gathered, lock_guesses, play_out, running, started


def outside_the_window(tab):
    """Says if the page scrolls sideways, or the account button hangs off its edge."""
    return tab.run(
        """() => {
          const page = document.documentElement, button = document.querySelector("[aria-label='Your account']")
          return [
            page.scrollWidth > page.clientWidth && `a page ${page.scrollWidth} pixels wide`,
            button?.getBoundingClientRect().right > page.clientWidth && "the account button",
          ].filter(Boolean)
        }"""
    )


def run_together(texts):
    """Lists the texts that overlap. A line's box is taller than its letters, so this takes its middle."""
    lines = [(text["text"], box) for text in texts for box in text["boxes"]]
    return [
        (one, other)
        for at, (one, a) in enumerate(lines)
        for other, b in lines[:at]
        if min(a["right"], b["right"]) - max(a["left"], b["left"]) > 1
        and min(a["bottom"], b["bottom"]) - max(a["top"], b["top"]) > 0.4 * min(a["height"], b["height"])
    ]


def a_game_on_a_phone(server, chromium):
    people = [server.joined("Ann"), server.joined("Bo")]
    finished = play_out(people, started(people))
    for person in people:
        lock_guesses(person, finished)
    turn = started(people, pace="relaxed")
    tab = Tab(chromium, people[0])
    tab.set_size(360, 150)
    for path, showing in [
        (f"/games/{gathered(people)}", "Deal rulers"),
        (f"/games/{play_out(people, started(people))}", "Bo holds ruler"),
        (f"/games/{finished}", "Play again"),
        ("/", "Your games"),
        (f"/games/{turn}", "Your turn"),
    ]:
        tab.visit(path, showing)
        tab.show_whole_page()
        texts = tab.texts("body")
        yield f"{showing!r}, outside the window", outside_the_window(tab), []
        yield f"{showing!r}, run together", run_together(texts), []
        yield f"{showing!r}, broken", [it["text"] for it in texts if it["text"] in ("Yours", "Bo") and it["boxes"][1:]], []

    tab.set_size(360, 150)
    for point, letter in enumerate("ABCDEFGHJKLMN"):
        code = started(people)
        tab.visit(f"/games/{code}", "Your turn")
        tab.click(f"[aria-label='Point {letter}']")
        tab.wait_for_text(f"Push {letter} out")
        tab.click(".seaward button")
        tab.wait_for_text("Bo's turn")
        yield f"the point pushed for {letter}", people[0].board(code)["moves"][0]["push"]["point"], point


with running() as (server, chromium):
    expect_all(a_game_on_a_phone(server, chromium))
