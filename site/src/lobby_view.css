.lobby { display: grid; grid-template-columns: repeat(auto-fit, minmax(min(20rem, 100%), 1fr)); gap: 1rem }
.lobby > .stack { align-content: start }
li { align-items: center; gap: 0.75rem; min-height: 3.5rem; padding-block: 0.5rem }
li > div { overflow-wrap: anywhere }
.empty-seat { width: 2rem; height: 2rem; border: 2px dashed var(--border); border-radius: 50% }

.invitation { padding: 0; overflow: hidden; text-align: center }
.invitation .picture { height: 13rem }
.invitation .stack { justify-items: center; align-items: center; padding: 1.25rem; --gap: 0.6rem }
.code { font-size: 2.25rem; font-weight: 600; letter-spacing: 0.12em; line-height: 1.2 }
.invitation button { align-self: center; justify-self: center }

/* For large text on a phone, as style.css explains. */
@media (width < 20rem), (360px <= width < 22.5rem) {
  li { flex-wrap: wrap; row-gap: 0.25rem }
  li > div { flex-basis: 4rem }
}
