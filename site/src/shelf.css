/* layouts.css arranges the shelf, and sets --thumbnail. */
nav { gap: 0.25rem }

button {
  display: grid;
  flex: none;
  justify-items: center;
  align-content: start;
  gap: 0.25rem;
  padding: 0.3rem 0.3rem 0.15rem;
  border-radius: 8px;
  font-size: 0.8rem;
  line-height: 1;
}

button:hover, [aria-current] { background: var(--card) }
[aria-current] canvas { outline: 2px solid var(--primary-text); outline-offset: 1px }

canvas {
  width: var(--thumbnail);
  border: 1px solid var(--ink);
  border-radius: 3px;
}

small { padding-block: 0.05rem; color: var(--muted-foreground); font-size: 0.7rem; line-height: 1 }
