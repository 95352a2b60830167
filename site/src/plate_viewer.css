.viewer { display: grid; gap: 1rem }
.plates { display: grid; grid-template-columns: repeat(4, minmax(0, 1fr)); gap: 0.6rem }

.plates button {
  display: grid;
  gap: 0;
  grid-template-columns: 100%;
  padding: 0;
  overflow: hidden;
  border: 2px solid var(--ink);
  border-radius: var(--radius);
  background: var(--ink);
  color: var(--on-ink);
  outline-offset: 2px;
  box-shadow: 0 0 0 1px var(--border);
}

.plates span { padding: 0.15rem; font-size: 0.8rem; font-weight: 600; text-align: center }
.plates button[aria-pressed=false] { opacity: 0.4; border-style: dashed }
