.drying-line { margin-top: 0.5rem }

.gallery {
  display: grid;
  grid-template-columns: repeat(auto-fill, minmax(9rem, 1fr));
  gap: 1.5rem 1.25rem;
  padding: 0;
  list-style: none;
}

/* Each print hangs a little askew, from a peg on a length of string. */
.gallery li { position: relative; margin: 0; padding-top: 0.7rem }
.gallery li::before { content: ""; position: absolute; inset: 0.3rem -0.625rem auto; border-top: 2px solid var(--border) }
.gallery li::after { content: ""; position: absolute; top: 0; left: calc(50% - 4px); width: 8px; height: 1.2rem; border-radius: 2px; background: #c49a62 }
.gallery a { display: grid; color: inherit; text-align: center; text-decoration: none; overflow-wrap: anywhere }
.gallery a > :global(.paper) { margin-bottom: 0.6rem; rotate: -1.5deg; transform-origin: top; transition: rotate 0.2s; will-change: transform }
.gallery li:nth-child(even) :global(.paper) { rotate: 1.2deg }
.gallery li a:hover > :global(.paper) { rotate: 0deg }
.gallery small { color: var(--muted-foreground) }

.looking-back { max-width: 54rem }
