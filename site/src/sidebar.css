aside { display: flex; flex-direction: column; gap: 0.75rem; min-height: 0; overflow-wrap: anywhere }

.choices { min-height: 2.5rem; margin: 0; padding: 2px; list-style: none; overflow-y: auto }
.choices :global(li) { margin: 0 }

.choices :global(button) {
  display: grid;
  width: 100%;
  padding: 0.35rem 0.6rem;
  border-radius: 8px;
  text-align: start;
}

.choices :global(button:is(:hover, [aria-pressed="true"])) { background: var(--card) }
