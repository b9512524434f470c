svg {
  display: block;
  width: 100%;
  height: 100%;
  background: linear-gradient(var(--deep-sea), var(--near-sea) 85%);
}

path { stroke-linejoin: round }
.shallows { fill: none; stroke: var(--foam); stroke-opacity: 0.18 }
.far { stroke-width: 130 }
.near { stroke-width: 66 }
.surf { fill: none; stroke: var(--foam); stroke-width: 14 }
.sand { fill: var(--sand) }
.grass { fill: var(--grass) }
.hills { fill: var(--hills) }

@media (prefers-reduced-motion: no-preference) {
  path { transition: d 0.45s ease }
}
