.blank-sheet {
  display: grid;
  place-content: center;
  justify-items: center;
  gap: 0.5rem;
  aspect-ratio: 1;
  background: radial-gradient(var(--paper-line) 1.5px, transparent 2px) 0 0 / 10px 10px;
  color: #5d5646;
  font-size: 1.2rem;
  font-weight: 600;
}

.blank-sheet :global(svg) { width: 3rem; height: 3rem }

.mixes ul { display: grid; gap: 0.3rem; margin: 0.4rem 0 0; padding: 0; font-size: 0.875rem; list-style: none }
.mixes li { display: flex; align-items: center; gap: 0.6rem; margin: 0 }
.overlap { display: flex; overflow: hidden; border-radius: 3px; box-shadow: 0 0 0 1px var(--border) }
.overlap span { width: 0.6rem; height: 1.1rem; background: var(--ink) }
.overlap span:nth-child(2) { width: 1.1rem }
