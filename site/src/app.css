header {
  grid-column: 1 / -1;
  display: flex;
  align-items: center;
  gap: 0.75rem;
}

header img { width: 2.25rem; padding: 0.25rem; border-radius: 6px; background: var(--paper) }
h1 { flex: 1; margin: 0; font-size: 1.5rem; font-weight: 800; white-space: nowrap }
