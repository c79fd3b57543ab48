/* This is the narrowest toolbar. The queries below widen it as #easel allows. */
.toolbar { display: flex; flex-wrap: wrap; align-items: center; gap: 0.5rem 0.25rem }
.tools { display: flex; flex: 1; gap: 0.25rem; margin-inline-end: 0.25rem }
.tools button { flex: 1; padding-inline: 0.25rem; border: 1px solid var(--border); background: var(--card); font-weight: 700 }
.tools :global(svg) { display: none }

/* There's no space for this beside the tools, so it goes under the board, beside the caption. */
.finish { position: absolute; inset: auto 0 0 auto; margin-inline-start: auto; font-weight: 700 }

.tool-pour { --tool: var(--pour) }
.nibs { --tool: var(--pour) }
.tool-dam { --tool: var(--dam) }
.tool-patch { --tool: var(--patch) }

.tools [aria-pressed="true"]:enabled {
  border-color: var(--ink);
  background: var(--tool);
  box-shadow: 0 2px 0 var(--ink);
  color: var(--ink);
}

@container (width >= 22rem) {
  .tools { gap: 0.375rem }
  .tools button { padding-inline: 0.5rem }
  .tools:not(.nibs) :global(svg) { display: block }
}

/* At this width, surface.css stops leaving space for the last button. */
@container (width >= 31rem) {
  .tools { flex: initial }
  .tools button { flex: none; padding-inline: revert-layer }
  .finish { position: static }
}

@container (width >= 36rem) {
  .nibs :global(svg) { display: block }
}
