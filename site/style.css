@import "stet/look";

@palette { color: #0e5a7a; gray: warm }

:root {
  --font-heading: "Iowan Old Style", "Palatino Linotype", Palatino, Georgia, serif;
  --radius: 0.625rem;
  --background: light-dark(#faf6ec, #0f171c);
  --card: light-dark(#fffdf8, #17232a);

  --sea: light-dark(#5aa9c4, #0b3348);
  --shallows: light-dark(#b2e6e4, #1d6a80);
  --foam: light-dark(#ffffff, #7cc4d6);
  --sand: light-dark(#f3dfa9, #9c8a5b);
  --grass: light-dark(#b9cf8f, #3d5a3a);
  --trees: light-dark(#9bba76, #2f4a2f);
  --ink: light-dark(#17384a, #eaf4f6);
}

/* Each ruler has one color, wherever it's drawn. */
.ruler-1 { --ruler: light-dark(#b3362b, #ff9486) }
.ruler-2 { --ruler: light-dark(#935a00, #f5bd55) }
.ruler-3 { --ruler: light-dark(#6d3fb5, #c5a6ff) }
.ruler-4 { --ruler: light-dark(#0a6b53, #62dcb6) }

/* A name may be one long word, and it's what tells two rivals apart, so it wraps and is never cut off. */
main :is(h1, p, .name), dialog { overflow-wrap: anywhere }

.brand { font-family: var(--font-heading); white-space: nowrap }
.own-name { max-width: 9rem; overflow: hidden; text-overflow: ellipsis }

/* A game has its chart in one column, and its cards in another. */
.play { display: grid; grid-template-columns: minmax(0, 1fr) 22.5rem; gap: 0.75rem 1.25rem; align-items: start }
.play .column { display: grid; grid-template-columns: minmax(0, 1fr); gap: 0.6rem }

/* With room for only one column, the buttons come straight after the chart. */
@media (max-width: 60rem) {
  .play { grid-template-columns: minmax(0, 1fr) }
  .play > .column { display: contents }
  .play .later { order: 1 }
}

/*
 * For large text on a phone. The usual layout needs about 22.5rem, and where large text leaves less, the views put one part
 * above another. The query leaves out phones of 320 to 359 pixels at the usual size of text.
 *
 * Each view's sheet has a copy of it. Change it here first, and src/style_sheets.tests fails until they all match.
 */
@media (width < 20rem), (360px <= width < 22.5rem) {
  .brand { flex: 1 1 0; min-width: 0; line-height: 1.1; white-space: normal }
}

.sign-in { width: 100%; max-width: 24rem; margin-inline: auto }
.sign-in button { width: 100% }
.signed-out { visibility: hidden }
.sign-in-again { width: 26rem; border: 0; background: none; box-shadow: none }
.sign-in-again[open] { display: grid; gap: 1rem }
.sign-in-again > .row { order: -1 }
.sign-in-again::backdrop { background: var(--background) }
fieldset[name=code] { display: contents }
