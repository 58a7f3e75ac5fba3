.pair { display: grid; grid-template-columns: auto 1fr; align-items: baseline; gap: 0.1rem 0.6rem; margin: 0 }
dt { color: var(--muted-foreground); font-size: 0.8em; white-space: nowrap }
dd { margin: 0; font-size: 0.9em }
.reason { flex: 1 }
.citation { color: var(--primary-text); font-size: 0.9rem; font-weight: 600 }
