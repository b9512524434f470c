svg {
  display: block;
  width: 100%;
  height: 100%;
  background: var(--sea);
}

path { stroke-linejoin: round }
.wave { fill: none; stroke: var(--foam); stroke-opacity: 0.4; stroke-width: 3 }
.shallows { fill: none; stroke: var(--shallows); stroke-opacity: 0.45 }
.far { stroke-width: 150 }
.near { stroke-width: 84 }
.surf { fill: none; stroke: var(--foam); stroke-width: 34 }
.sand { fill: none; stroke: var(--sand); stroke-width: 26 }
.grass { fill: var(--grass) }
.tree { fill: var(--trees) }

@media (prefers-reduced-motion: no-preference) {
  path { transition: d 0.45s ease }
}
