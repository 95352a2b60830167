.games {
  display: grid;
  grid-template-columns: repeat(auto-fill, minmax(min(20rem, 100%), 1fr));
  gap: 1rem;
  padding: 0;
  list-style: none;
}

.games li { position: relative; display: grid; grid-template-columns: 6rem minmax(0, 1fr); align-items: center; gap: 1rem; margin: 0 }
.games li:hover { border-color: var(--foreground) }
.games li > * { margin: 0 }
.games a { color: inherit; text-decoration: none }
.games a::after { content: ""; position: absolute; inset: 0 }
.about { --gap: 0.4rem }
.about > p { overflow: hidden; font-size: 0.875rem; text-overflow: ellipsis; white-space: nowrap }
