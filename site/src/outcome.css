.outcome { --seat-width: 7rem }
.round-score { overflow-wrap: anywhere }
.round-score p { margin: 0 }
.points { color: var(--primary-text); font: 700 2.2rem / 1.1 var(--font-heading) }
