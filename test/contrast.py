#!/usr/bin/env python3
"""In a high-contrast theme, words can be read and choices can be seen. This goes by the pixels."""
from harness import Tab, expect_all, play_out, running, started
from screens import every_screen

SCHEMES = ("light", "dark")

# Both of these are WCAG's: the least contrast for text, and for anything else that has to be seen.
TEXT_CONTRAST, MARK_CONTRAST = 4.5, 3

# A mark changes at least this many pixels, which is a thin ring round a small button.
MARK_SIZE = 40

PIXELS = """
  const contrast = (one, other) => (Math.max(one, other) + 0.05) / (Math.min(one, other) + 0.05)
  const linear = byte => byte <= 10 ? byte / 3294 : ((byte / 255 + 0.055) / 1.055) ** 2.4

  // Gives a function that lists the luminance of each pixel in a box.
  async function reader(png) {
    const picture = await createImageBitmap(new Blob([Uint8Array.from(atob(png), char => char.charCodeAt(0))]))
    const pen = new OffscreenCanvas(picture.width, picture.height).getContext("2d", { willReadFrequently: true })
    pen.drawImage(picture, 0, 0)
    return ({ x, y, width, height }) => {
      const { data } = pen.getImageData(Math.round(x), Math.round(y), Math.ceil(width), Math.ceil(height))
      return Array.from({ length: data.length / 4 }, (_, at) =>
        0.2126 * linear(data[4 * at]) + 0.7152 * linear(data[4 * at + 1]) + 0.0722 * linear(data[4 * at + 2]))
    }
  }
"""


def faint_words(tab, selector):
    """Lists each text in the matches that has no pixel which stands out from its background."""
    picture = tab.picture()
    return tab.run(
        "async (png, texts, least) => {" + PIXELS + """
          const read = await reader(png)
          return texts.filter(({ boxes }) => boxes.some(box => {
            const pixels = read(box), background = pixels.toSorted((a, b) => a - b)[pixels.length >> 1]
            return pixels.every(pixel => contrast(pixel, background) < least)
          })).map(({ text }) => text)
        }""",
        picture,
        [text for text in tab.texts(selector) if not text["isDisabled"]],
        TEXT_CONTRAST,
    )


def marked(tab, selector, before, margin=0):
    """Says of each match whether it looks plainly different from how it did in the picture `before`."""
    return tab.run(
        "async (before, after, selector, margin, least, size) => {" + PIXELS + """
          const [readBefore, readAfter] = [await reader(before), await reader(after)]
          return [...document.querySelectorAll(selector)].map(element => {
            const { x, y, width, height } = element.getBoundingClientRect()
            const box = { x: x - margin, y: y - margin, width: width + 2 * margin, height: height + 2 * margin }
            const [was, is] = [readBefore(box), readAfter(box)]
            return is.filter((pixel, at) => contrast(pixel, was[at]) >= least).length >= size
          })
        }""",
        before,
        tab.picture(),
        selector,
        margin,
        MARK_CONTRAST,
        MARK_SIZE,
    )


def choose(tab, selector):
    tab.click(selector)
    tab.wait_for_match(f"{selector}:is(:checked, [aria-pressed=true])")
    tab.look_away()


def only_the_chosen_guess_is_marked(tab, people):
    tab.visit(f"/games/{play_out(people, started(people, ruler='one'))}", "Bo holds ruler")
    unchosen = tab.picture()
    for guess in (2, 3, 4):
        choose(tab, f"[aria-label='Bo holds ruler {guess}']")
        marks = marked(tab, ".rival label", unchosen)
        yield f"the marks with {guess} chosen", marks, [number == guess for number in (1, 2, 3, 4)]
        yield f"faint words with {guess} chosen", faint_words(tab, ".rival"), []


def the_laid_ruler_can_be_read(tab, people):
    tab.visit(f"/games/{started(people, ruler='four')}", "Your turn")
    for ruler, figures in [(4, "wiggle 6 ÷ 3 = 2 1 2 3"), (3, "wiggle 8 ÷ 4 = 2 3 1 2 2")]:
        if ruler == 3:
            choose(tab, ".tape.ruler-3")
        shown = tab.texts(".tape[aria-pressed=true] :is(.sum, .gaps)")
        yield f"ruler {ruler}'s figures", " ".join(it["text"] for it in shown), figures
        yield f"faint words with ruler {ruler} laid", faint_words(tab, ".tapes"), []


def every_screen_can_be_read_and_marks_each_choice(server, chromium):
    for name, tab in every_screen(server, chromium, ["Ann", "Bo"]):
        for scheme in SCHEMES:
            tab.set_theme(scheme, forces_colors=True)

            # This finds the first choice that hasn't been made in each group of toggles or radio buttons.
            labels = tab.run(
                """() => {
                  const scope = document.querySelector("dialog[open]") ?? document, groups = new Set()
                  return [...scope.querySelectorAll("[aria-pressed=false], [type=radio]:enabled:not(:checked)")]
                    .filter(choice => !groups.has(choice.name) && groups.add(choice.name))
                    .map(choice => choice.dataset.choice ??= crypto.randomUUID())
                }"""
            )
            for label in labels:
                choice = f"[data-choice='{label}']"
                title = tab.run("it => (it = document.querySelector(it)).ariaLabel ?? it.className", choice)
                before = tab.picture()
                choose(tab, choice)
                yield f"{scheme}, the mark of {title!r} on {name}", marked(tab, choice, before, margin=5), [True]

            yield f"{scheme}, faint words on {name}", faint_words(tab, "body"), []


def guesses_and_rulers(server, chromium):
    people = [server.joined("Ann"), server.joined("Bo")]
    for scheme in SCHEMES:
        for check in (only_the_chosen_guess_is_marked, the_laid_ruler_can_be_read):
            tab = Tab(chromium, people[0])
            tab.set_theme(scheme, forces_colors=True)
            for what, found, expected in check(tab, people):
                yield f"{scheme}, {what}", found, expected


with running() as (server, chromium):
    expect_all(guesses_and_rulers(server, chromium), every_screen_can_be_read_and_marks_each_choice(server, chromium))
