.viewer { display: grid; gap: 1rem }
.plate[aria-pressed=false] { opacity: 0.4 }
