p { margin: 0 }

header { display: grid; grid-template-columns: 1fr auto; align-items: end; gap: 0.75rem }
.gaps { display: grid; gap: 0.375rem; font-weight: 500 }
.faults { scroll-margin: 0.5rem; padding: 0.7rem 1rem; border-radius: var(--radius); background: light-dark(#ffd9e8, #4d1d33) }

.room { display: grid; grid-template-columns: 4rem 1fr; align-items: center; gap: 0.75rem; min-height: 6rem; padding: 0.75rem 1rem }
.room p { grid-column: 1 / -1; color: var(--muted-foreground) }
input:not([type="checkbox"]) { width: 100%; min-width: 0 }

.rooms button { grid-template-columns: 1.25rem 1fr auto; align-items: center; gap: 0.6rem }
.rooms svg { width: 1.25rem; height: 1.25rem; border: 1px solid var(--ink); border-radius: 4px }
.rooms small { color: var(--muted-foreground); font-variant-numeric: tabular-nums }

footer { display: grid; gap: 0.25rem; margin-top: auto }
footer > span { display: flex; justify-content: end }
