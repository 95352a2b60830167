.turns { display: grid; gap: 0.4rem; margin: 0; padding: 0; list-style: none }

.turns li {
  display: flex;
  align-items: center;
  gap: 0.6rem;
  margin: 0;
  padding: 0.4rem 0.5rem;
  border: 1px solid var(--border);
  border-radius: var(--radius);
}

.turns p { flex: 1; min-width: 0; margin: 0; overflow-wrap: anywhere }
.turns .unplayed { border-style: dashed }
.turns .scoring { border-color: var(--foreground); box-shadow: 0 0 0 1px var(--foreground) }

.worth {
  display: grid;
  flex: none;
  place-items: center;
  width: 2rem;
  height: 2rem;
  border-radius: 50%;
  background: var(--ink, none);
  color: var(--on-ink, var(--muted-foreground));
  box-shadow: 0 0 0 1px var(--ink-edge, var(--border));
  font-weight: 700;
}
