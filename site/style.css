@import "stet/look";

@palette { color: #d6217f; gray: warm; buttons: ink }

:root {
  --radius: 6px;
  --font-size: 16px;
  --font-heading: Rockwell, "Rockwell Nova", "Roboto Slab", "Bitstream Charter", Charter, Georgia, serif;

  /* A print is on the same paper in dark mode, or its inks would change color. */
  --paper: #fffcf2;
  --paper-line: #e4dcc8;
}

h1 { font-size: clamp(1.6rem, 4vw, 2.2rem); font-weight: 700 }
h1, h2, h3 { overflow-wrap: anywhere }

/* An element with one of these classes is drawn in that ink. Black needs an edge in dark mode. */
.ink-cyan { --ink: #12b0e8; --on-ink: #06222d }
.ink-magenta { --ink: #e6308c; --on-ink: #1f0311 }
.ink-yellow { --ink: #ffdd1f; --on-ink: #2d2600 }
.ink-black { --ink: #2b282b; --on-ink: #fffcf2; --ink-edge: light-dark(#2b282b, #8d8573) }

/* These show ink or paper, so they keep their colors in a high-contrast theme. */
.paper, .plate, .drops, .overlap, .inking-now, .swatch, .worth:not(.ink-none), .dot { forced-color-adjust: none }

.brand { font-family: var(--font-heading) }
.logo { width: 1.4em; height: 1.4em; flex: none; border-radius: 3px; outline: 1px solid var(--border) }
.logo rect { fill: var(--ink) }
.account { display: flex; align-items: center; gap: 0.5rem; color: inherit; text-decoration: none }

.eyebrow { color: var(--muted-foreground); font-size: 0.75rem; font-weight: 700; letter-spacing: 0.08em; text-transform: uppercase }
.invitation { align-items: center; justify-items: center; padding-block: 3rem; text-align: center }

/* A sheet of paper, and beside it whatever there is to do. */
.press { display: grid; grid-template-columns: minmax(0, 1fr); align-items: start; gap: 1.25rem 1.75rem }
@container (min-width: 36rem) {
  .press { grid-template-columns: minmax(0, 28rem) minmax(15rem, 1fr) }
}

/* The four plates, small, in a row under a print. */
.rack { display: grid; grid-template-columns: repeat(4, minmax(0, 1fr)); gap: 0.6rem }

.rack .plate {
  display: grid;
  grid-template-columns: 100%;
  gap: 0;
  padding: 0;
  overflow: hidden;
  border: 2px solid var(--ink);
  border-radius: var(--radius);
  outline-offset: 2px;
  background: var(--ink);
  color: var(--on-ink);
  box-shadow: 0 0 0 1px var(--ink-edge, var(--border));
}

.rack button.plate:hover { box-shadow: 0 0 0 2px var(--foreground) }
.rack .caption { padding: 0.15rem; overflow: hidden; font-size: 0.8rem; font-weight: 600; text-align: center; text-overflow: ellipsis; white-space: nowrap }

.sign-in { width: 100%; max-width: 24rem; margin-inline: auto }
.signed-out { visibility: hidden }
.sign-in-again { width: 26rem; border: 0; background: none; box-shadow: none }
.sign-in-again[open] { display: grid; gap: 1rem }
.sign-in-again > .row { order: -1 }
.sign-in-again::backdrop { background: var(--background) }
fieldset[name=code] { display: contents }
