.hand-overs { display: grid; gap: 0.5rem; padding-top: 1rem; border-top: 1px solid var(--border) }
.offer { display: flex; align-items: center; gap: 0.4rem }
.dot { width: 0.8rem; height: 0.8rem; border-radius: 50%; background: var(--ink); box-shadow: 0 0 0 1px var(--ink-edge, var(--border)) }
.hand-overs p, .alert { margin: 0; overflow-wrap: anywhere }
