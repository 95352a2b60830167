.round { container-type: inline-size; display: grid; gap: 1.25rem }
.round > header { display: flex; flex-wrap: wrap; align-items: start; justify-content: space-between; gap: 0.25rem 1rem; margin: 0 }
.round h2 { font: 700 clamp(1.35rem, 5cqw, 1.9rem) / 1.2 var(--font-heading) }
