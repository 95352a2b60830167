.invite { display: flex; flex-wrap: wrap; align-items: center; justify-content: space-between; gap: 0.75rem }
.code { font: 700 1.4rem ui-monospace, monospace; letter-spacing: 0.06em; user-select: all }
.players li { flex-wrap: nowrap; align-items: center; gap: 0.6rem; padding-block: 0.4rem; overflow-wrap: anywhere }
.away .name { color: var(--muted-foreground) }
