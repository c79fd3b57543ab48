.steps { display: grid; gap: 0.75rem; margin: 0; padding: 0; list-style: none }
.steps li { display: flex; align-items: center; gap: 0.75rem; margin: 0 }

.chip {
  display: grid;
  flex: none;
  place-items: center;
  width: 2.25rem;
  height: 2.25rem;
  border: 1px solid var(--ink);
  border-radius: var(--radius);
  color: var(--ink);
}

.pour { background: var(--pour) }
.dam { background: var(--dam) }
.patch { background: var(--patch) }

.help { width: 38rem }
header { display: flex; align-items: center; justify-content: space-between }
h3 { margin: 1rem 0 0.15rem; font-size: 1rem }
p { margin: 0 0 0.5rem }
