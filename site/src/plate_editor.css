.editor { display: grid; gap: 0.75rem }

.squares {
  display: grid;
  grid-template: repeat(8, minmax(0, 1fr)) / repeat(8, minmax(0, 1fr));
  aspect-ratio: 1;
  outline: 1px solid var(--paper-line);
  touch-action: none;
  user-select: none;
}

.squares button {
  position: relative;
  width: 100%;
  min-width: 0;
  height: 100%;
  min-height: 0;
  padding: 0;
  border-color: #8d8573; /* It only has a border in a high-contrast theme. */
  border-radius: 0;
  background: var(--paper);
  box-shadow: inset 0 0 0 0.5px var(--paper-line);
  opacity: 1;
  transition: background-color 0.12s;
}

.squares button:focus-visible { z-index: 1; outline: 3px solid #2b282b; outline-offset: 0; box-shadow: inset 0 0 0 2px var(--paper) }
.squares button[aria-checked=true] { background: var(--ink) }
.full button[aria-checked=false] { cursor: not-allowed }
.locked .squares { touch-action: auto }
.locked button { box-shadow: none }

/* The other plate's squares are dots, and fill the square with the mix once this ink is there too. */
.under { position: absolute; inset: 28%; border-radius: 50%; pointer-events: none }
[aria-checked=true] .under { inset: 0; border-radius: 0 }

@media (hover: hover) {
  .editor:not(.full, .locked) button[aria-checked=false]:hover {
    background: color-mix(in srgb, var(--ink) 30%, var(--paper));
  }
}

.level { display: flex; align-items: center; gap: 0.75rem }
.level p { flex: none; min-width: 7em; margin: 0; font-weight: 600; text-align: end }
.drops { display: flex; flex: 1; gap: 3px }
.drops span { flex: 1; height: 0.8rem; border-radius: 2px; background: var(--ink); box-shadow: 0 0 0 1px var(--ink-edge, var(--border)) }
.drops .spent { background: none; box-shadow: 0 0 0 1px var(--border) }
