.running-score { margin: 0; color: var(--muted-foreground) }
.running-score strong { color: var(--primary-text); font: 700 1.8rem / 1 var(--font-heading) }

.final-score {
  display: grid;
  justify-items: center;
  gap: 0.75rem;
  padding-block: 2.5rem;
  background: linear-gradient(90deg, #12b0e8 25%, #e6308c 0 50%, #ffdd1f 0 75%, #2b282b 0) top / 100% 8px no-repeat var(--card);
  text-align: center;
}

.final-score > * { margin: 0 }
.final-score h2 { font: 700 clamp(1.8rem, 6vw, 2.8rem) / 1.1 var(--font-heading) }
.final-score .row { justify-content: center }
