p, h2, dl, dd { margin: 0 }

header { display: flex; align-items: center; justify-content: space-between; gap: 1rem }
h2 { min-width: 0; font-size: 1.35rem; font-weight: 800 }
dl { display: flex; flex: none; gap: 1.1rem; text-align: center }
dt { font-size: 0.75rem; color: var(--muted-foreground) }
dd { font-size: 1.25rem; font-weight: 800; line-height: 1.1; font-variant-numeric: tabular-nums }

.readout { display: grid; gap: 0.4rem; align-content: center; min-height: 8.5rem; padding: 1rem }
.area { color: var(--muted-foreground) }

.area strong {
  margin-inline-end: 0.5rem;
  color: var(--primary-text);
  font-size: 3.25rem;
  font-weight: 800;
  line-height: 1;
  font-variant-numeric: tabular-nums;
}

.area.leak strong, .outcome.leak { color: var(--lead-text) }

.other-patches { color: var(--lead-text) }

.workings { margin: 0; padding: 0; list-style: none; font-weight: 600 }
.workings li { margin: 0 }

.coach {
  display: flex;
  gap: 0.6rem;
  margin-top: 0.75rem;
  padding: 0.7rem 1rem;
  border-radius: var(--radius);
  background: light-dark(#ffe9b0, #40361c);
}

.coach.spilled { background: light-dark(#ffd9e8, #4d1d33) }
.coach :global(svg) { flex: none; margin-top: 0.15rem }

.primer { padding: 0.5rem 0.25rem; overflow-y: auto }

footer { display: flex; align-items: center; justify-content: space-between; margin-top: auto }

.picture-actions { display: flex; flex-wrap: wrap; justify-content: end; margin-top: auto }
footer + .picture-actions { margin-top: -0.5rem }

.notebook button {
  grid-template-columns: 1.25rem 1fr auto 3.25rem;
  align-items: baseline;
  gap: 0.5rem;
  font-variant-numeric: tabular-nums;
}

.notebook small, .figures { color: var(--muted-foreground) }
.figures strong { color: var(--foreground) }
.outcome { text-align: end; font-weight: 700; color: var(--primary-text) }
