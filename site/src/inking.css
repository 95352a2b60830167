.blank-sheet {
  display: grid;
  place-content: center;
  justify-items: center;
  gap: 0.5rem;
  aspect-ratio: 1;
  background: radial-gradient(var(--paper-line) 1.5px, transparent 2px) 0 0 / 10px 10px;
  color: #5d5646;
  font-size: 1.2rem;
  font-weight: 600;
}

.blank-sheet :global(svg) { width: 3rem; height: 3rem }

.mixes ul { display: grid; gap: 0.3rem; margin: 0.4rem 0 0; padding: 0; font-size: 0.875rem; list-style: none }
.mixes li { display: flex; align-items: center; gap: 0.6rem; margin: 0 }
.overlap { display: flex; overflow: hidden; border-radius: 3px; box-shadow: 0 0 0 1px var(--border) }
.overlap span { width: 0.6rem; height: 1.1rem; background: var(--ink) }
.overlap span:nth-child(2) { width: 1.1rem }

.two-plates { --gap: 0.5rem }
.two-plates :global([role=tab]) { flex: 1; justify-content: center }
.two-plates :global([role=tabpanel]) { padding: 0 }
.plate-tab { display: flex; align-items: center; gap: 0.4rem; font-weight: 600 }

.plate-tab :global(svg) {
  box-sizing: content-box;
  padding: 0.25rem;
  border-radius: var(--radius);
  background: var(--ink);
  color: var(--on-ink);
  box-shadow: 0 0 0 1px var(--ink-edge, var(--border));
}

.inking-now {
  margin: 0;
  padding: 0.35rem 0.75rem;
  border-radius: var(--radius) var(--radius) 0 0;
  background: var(--ink);
  color: var(--on-ink);
  box-shadow: 0 0 0 1px var(--ink-edge, var(--border));
  font-weight: 700;
  text-align: center;
}

.both-plates { grid-template-columns: repeat(3, minmax(0, 6rem)) }
.together { --ink: var(--paper-line); --on-ink: #2b282b }
