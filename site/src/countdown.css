.countdown { display: inline-flex; align-items: center; gap: 0.35em; color: var(--primary-text); font-weight: 650; font-variant-numeric: tabular-nums; white-space: nowrap }
