#!/usr/bin/env python3
"""With the browser's text at up to 150%, every screen fits and can be read."""
import itertools

from harness import Tab, expect_all, running, started
from screens import every_screen

# Each is a window's width, and the size of the text. The style sheets go by the one over the other.
SIZES = [(360, 100), (360, 113), (360, 125), (360, 150), (412, 150), (480, 150), (540, 150), (600, 150), (800, 150), (1280, 150)]


def outside_the_window(tab):
    """Says if the page scrolls sideways, or the account button hangs off its edge."""
    return tab.run(
        """() => {
          const page = document.documentElement, button = document.querySelector("[aria-label='Your account']")
          return [
            page.scrollWidth > page.clientWidth && `a page ${page.scrollWidth} pixels wide`,
            button?.getBoundingClientRect().right > page.clientWidth && "the account button",
          ].filter(Boolean)
        }"""
    )


def run_together(texts):
    """Lists the texts that overlap. A line's box is taller than its letters, so this takes its middle."""
    return [
        (one["text"], other["text"])
        for one, other in itertools.combinations(texts, 2)
        for a, b in itertools.product(one["boxes"], other["boxes"])
        if min(a["right"], b["right"]) - max(a["left"], b["left"]) > 1
        and min(a["bottom"], b["bottom"]) - max(a["top"], b["top"]) > 0.4 * min(a["height"], b["height"])
    ]


def cut_or_broken(tab):
    """Lists each word that's split over lines, or that passes the edge of the window or of what holds it."""
    return tab.run(
        """() => {
          const scope = document.querySelector("dialog[open]") ?? document.body
          const found = new Set(), walker = document.createTreeWalker(scope, NodeFilter.SHOW_TEXT), range = new Range()
          const holders = [...document.querySelectorAll("button, .button, .card, .badge, .gain, .chart, td, dialog, body")]
          for (let node; node = walker.nextNode();) {
            // The bar shortens a person's own name on purpose, and a table on a phone has no use for its headings.
            const parent = node.parentElement
            if (parent.closest(".sr-only, .own-name") || parent.closest("thead")?.offsetHeight <= 1) continue
            const frames = holders.filter(holder => holder.contains(node)).map(holder => holder.getBoundingClientRect())
            for (const { 0: word, index } of node.data.matchAll(/[^\\s-]+/g)) {
              range.setStart(node, index)
              range.setEnd(node, index + word.length)
              const lines = [...range.getClientRects()]
              const passes = frame => lines.some(line => line.left < frame.left - 1 || line.right > frame.right + 1)
              if (frames.some(passes)) found.add(`${word} is cut`)

              // Only a very long name may wrap, and then not to a sliver.
              if (lines.length > (word.length < 20 ? 1 : word.length / 3)) found.add(`${word} is broken`)
            }
          }
          return [...found]
        }"""
    )


def every_screen_fits(server, chromium, names):
    for name, tab in every_screen(server, chromium, names):
        for width, text_percent in SIZES:
            tab.set_size(width, text_percent)
            tab.show_whole_page()
            faults = outside_the_window(tab) + run_together(tab.texts("body")) + cut_or_broken(tab)
            yield f"{name}, for {names[0]}, at {width} pixels and {text_percent}%", faults, []


def each_point_can_be_pushed_on_a_phone(server, chromium):
    people = [server.joined("Ann"), server.joined("Bo")]
    tab = Tab(chromium, people[0])
    tab.set_size(360, 150)
    for point, letter in enumerate("ABCDEFGHJKLMN"):
        code = started(people)
        tab.visit(f"/games/{code}", "Your turn")
        tab.click(f"[aria-label='Point {letter}']")
        tab.wait_for_text(f"Push {letter} out")
        tab.click(".seaward button")
        tab.wait_for_text("Bo's turn")
        yield f"the point pushed for {letter}", people[0].board(code)["moves"][0]["push"]["point"], point


with running() as (server, chromium):
    expect_all(
        each_point_can_be_pushed_on_a_phone(server, chromium),
        every_screen_fits(server, chromium, ["Annabel", "Bartholomew"]),
        every_screen_fits(server, chromium, ["W" * 30] * 4),
    )
