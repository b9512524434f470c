.average { font-size: 1.05rem; white-space: nowrap }
sup, sub { position: static; font-size: 0.72em; line-height: 0 }
sup { vertical-align: 0.35em }
sub { vertical-align: -0.1em }

.gains { display: inline-grid; grid-template-columns: repeat(4, minmax(2.9rem, 1fr)); gap: 0.2rem }

.gain {
  padding: 0.1rem 0;
  border-radius: 0.35rem;
  background: color-mix(in srgb, var(--ruler) 13%, var(--card));
  color: var(--ruler);
  font-size: 0.82rem;
  text-align: center;
  white-space: nowrap;
}

.gain small { color: inherit; font-size: 0.68rem }
.gain.unmoved { background: none; color: var(--muted-foreground) }
.gain.unmoved b { font-weight: 400 }

@media (max-width: 24rem) {
  .gains { grid-template-columns: repeat(4, minmax(2.45rem, 1fr)); gap: 0.1rem }
}

/* For large text on a phone, as style.css explains. */
@media (width < 20rem), (360px <= width < 22.5rem) {
  .gains { grid-template-columns: repeat(4, minmax(0, 1fr)) }
}
