.welcome { display: grid; grid-template-columns: minmax(0, 1fr) 22.5rem; gap: 1.25rem 2.5rem; align-items: center }
.pitch { display: grid; gap: 0.9rem }
.pitch > * { margin: 0 }
h1 { font-size: clamp(2rem, 5vw, 3.25rem); line-height: 1.05 }
.pitch p { max-width: 38rem; color: var(--muted-foreground); font-size: 1.1rem }
.picture { height: clamp(8rem, 22vw, 17rem); overflow: hidden; border-radius: var(--radius) }

@media (max-width: 50rem) {
  .welcome { grid-template-columns: minmax(0, 1fr) }
}
