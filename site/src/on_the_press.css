.prompt { font-size: 1.15rem; font-weight: 600; overflow-wrap: anywhere }

/* A plate that's face down is pale, but its printer's name isn't. */
.rack .unrevealed {
  --pale: color-mix(in srgb, var(--ink) 35%, var(--paper));
  border-color: var(--pale);
  background: var(--pale);
  color: #0c0908;
}

.unrevealed > :global(:first-child) { opacity: 0.45 }

.face-down {
  display: grid;
  place-content: center;
  justify-items: center;
  gap: 0.2rem;
  aspect-ratio: 1;
  background: radial-gradient(#ffffff38 1.5px, transparent 2px) 0 0 / 8px 8px;
  font-size: 0.8rem;
  font-weight: 700;
}

.face-down :global(svg) { width: 1.5rem; height: 1.5rem }
