#!/usr/bin/env python3
"""No character that Chromium draws as nothing makes a name different, or is a name by itself."""
from concurrent.futures import ThreadPoolExecutor

from harness import Tab, expect_all, gathered, running


def inkless_characters(tab):
    """Asks the page's own font about the two planes that fonts cover, and the tags and selectors in plane 14."""
    return tab.run(
        """() => {
          const pen = new OffscreenCanvas(1, 1).getContext("2d"), found = []
          pen.font = `32px ${getComputedStyle(document.body).fontFamily}`
          for (const [first, last] of [[0, 0xd7ff], [0xe000, 0x1ffff], [0xe0000, 0xe01ef]]) {
            for (let code = first; code <= last; code++) {
              const char = String.fromCodePoint(code), ink = pen.measureText(char)
              if (ink.actualBoundingBoxAscent + ink.actualBoundingBoxDescent <= 0) found.push(char)
            }
          }
          return found
        }"""
    )


def check(server, sam, blanks):
    people = [sam] + [server.joined(name) for name in (f"Sam{blanks}", f"Y{blanks}ou", f"\u200b{blanks}")]
    names = [seat["name"] for seat in sam.board(gathered(people))["seats"]]
    seen = ["".join(char for char in name if char not in inkless) for name in names]
    return ascii(blanks), seen, ["Sam", "Sam(2)", "You(2)", "Someone"]


with running() as (server, chromium):
    tab = Tab(chromium, None)
    tab.visit("/", "Sign in to play")
    inkless = "".join(inkless_characters(tab))
    assert " " in inkless and "\u200b" in inkless and "a" not in inkless

    # A name has room for 27 of them, and a single one that counted would keep it from being numbered.
    sam, batches = server.joined("Sam"), [inkless[at : at + 27] for at in range(0, len(inkless), 27)]
    with ThreadPoolExecutor(4) as pool:
        expect_all(pool.map(lambda blanks: check(server, sam, blanks), batches))
