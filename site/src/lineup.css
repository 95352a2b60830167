.lineup { display: grid; grid-template-columns: repeat(auto-fit, minmax(var(--seat-width, 100%), 1fr)); gap: 0.5rem; margin: 0; padding: 0; list-style: none }
.lineup li { display: flex; align-items: center; gap: 0.6rem; margin: 0 }

.swatch {
  display: grid;
  flex: none;
  place-items: center;
  width: 2.1rem;
  height: 2.1rem;
  border-radius: var(--radius);
  background: var(--ink);
  color: var(--on-ink);
  box-shadow: 0 0 0 1px var(--ink-edge, var(--border));
}

.eye { --ink: var(--paper); --on-ink: #2b282b }
.seat { display: grid; flex: 1; min-width: 0; margin: 0; line-height: 1.15 }
.seat small { color: var(--muted-foreground); font-size: 0.75rem }
.seat span { overflow: hidden; text-overflow: ellipsis; white-space: nowrap }
.me { font-weight: 700 }
