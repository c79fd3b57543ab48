.toolbar { display: flex; flex-wrap: wrap; align-items: center; gap: 0.5rem 0.25rem }
.tools { display: flex; gap: 0.375rem; margin-inline-end: 0.25rem }
.tools button { border: 1px solid var(--border); background: var(--card); font-weight: 700 }
.finish { margin-inline-start: auto; font-weight: 700 }

.tool-pour { --tool: var(--pour) }
.nibs { --tool: var(--pour) }
.tool-dam { --tool: var(--dam) }
.tool-patch { --tool: var(--patch) }

.tools [aria-pressed="true"]:enabled {
  border-color: var(--ink);
  background: var(--tool);
  box-shadow: 0 2px 0 var(--ink);
  color: var(--ink);
}

@container (width < 36rem) {
  .nibs :global(svg) { display: none }
}

@container (width < 31rem) {
  .tools { flex: 1 }
  .tools button { flex: 1; padding-inline: 0.5rem }

  /* There's no space for this beside the tools, so it goes under the board, beside the caption. */
  .finish { position: absolute; inset: auto 0 0 auto }
}

@container (width < 22rem) {
  .tools { gap: 0.25rem }
  .tools button { padding-inline: 0.25rem }
  .tools :global(svg) { display: none }
}

/* Sideways there's no container to measure, and the column is always narrow. */
@media (30rem <= width < 56rem) and (aspect-ratio > 5/4), (56rem <= width < 62rem) and (height < 30rem) {
  .tools { flex: 1; gap: 0.25rem }
  .tools button { flex: 1; padding-inline: 0.25rem; font-size: 0.9rem }
  .tools :global(svg) { display: none }
  .finish { position: absolute; inset: auto 0 0 auto }
}
