.recipe { margin-top: 0.8rem; font-size: 0.95rem }
ol, ul { margin: 0; padding: 0; list-style: none }
li, p { display: flex; align-items: baseline; gap: 0.45rem; margin: 0; padding: 0.25rem 0 }
.name { flex: 1 }
.swatch { flex: none; width: 1.1rem; height: 0.7rem; border-radius: 0.3rem; background: var(--cloth) }
small, .mat { color: var(--muted-foreground) }
small, .amount { white-space: nowrap; font-variant-numeric: tabular-nums }
.total { justify-content: space-between; margin-top: 0.2rem; border-top: 1px solid var(--border); font-weight: 600 }
