@import "stet/look";

@palette { color: #2563c9; gray: warm }

/* Each quantity keeps one color, in the figures and in the words. */
:root {
  --desk: light-dark(#f4f1ea, #14161a);
  --paper: light-dark(#fffefb, #1d2026);
  --rule: light-dark(#e0dbcf, #343943);
  --ink: light-dark(#232a36, #e6e9ef);
  --steel: light-dark(#566275, #8894a8);
  --spread: light-dark(#96700a, #e3bb4f);
  --couple: light-dark(#0b7285, #5fd0e0);
  --reaction: light-dark(#16794c, #56cf94);
  --light-support: light-dark(#a86500, #ffbf2e);
  --pull: light-dark(#c81e3a, #ff7a8a);
  --shear: light-dark(#7445c7, #b79bf5);
  --sagging: light-dark(#1d62c9, #6fb0ff);
  --arching: light-dark(#c2500a, #ffa25e);
  --font-math: "STIX Two Text", Cambria, "Times New Roman", "Liberation Serif", serif;
}

html, body { background: var(--desk) }
p, dl, h2 { margin: 0 }

.page { max-width: 90rem; margin: auto; padding: 0.75rem 1.25rem 2rem }
.page > header { display: flex; flex-wrap: wrap; align-items: center; justify-content: space-between; gap: 0.5rem 1rem; margin-bottom: 0.75rem }
h1 { font-size: 1.35rem; letter-spacing: -0.02em }
h2 { font-size: 0.875rem; font-weight: 650 }
h2 small { font-size: inherit; font-weight: 400; color: var(--muted-foreground) }
hgroup { display: flex; flex-wrap: wrap; align-items: baseline; gap: 0 0.75rem }

.toolbar { --gap: 0.25rem }

main { display: grid; grid-template-columns: minmax(0, 1fr) 20.375rem; grid-template-rows: auto 1fr; gap: 1rem; align-items: start }
aside, .working { display: grid; grid-template-columns: minmax(0, 1fr); gap: 1rem; align-items: start }
aside { grid-row: span 2 }

.panel { padding: 1rem; border: 1px solid var(--rule); border-radius: 12px; background: var(--paper) }
.sheet { padding: 0 }
.working .panel { --gap: 0.5rem; --row-background: var(--paper); --background: var(--paper) }

/* Their pieces move as the beam changes, and the browser mustn't scroll to follow one. */
.figure, table { overflow-anchor: none }

/* Pressing a button enters the number that's being typed, whose warning mustn't take the release. */
.page:has(main :active) #toasts { pointer-events: none }

/* warnings.stet says why a toast may have a blank button, which needs no key to reach it either. */
#toasts :is(button:empty, kbd) { display: none }

.bend-sagging { color: var(--sagging) }
.bend-arching { color: var(--arching) }
.bend-straight { color: var(--steel) }

.figure { display: block; width: 100%; color: var(--ink); user-select: none; -webkit-user-select: none }
.figure text { font-size: 12px; font-variant-numeric: tabular-nums; fill: currentColor; dominant-baseline: central; pointer-events: none }
.figure { text-anchor: middle }

figure { margin: 0; border-top: 1px solid var(--rule) }
figcaption { display: flex; flex-wrap: wrap; align-items: center; justify-content: space-between; column-gap: 1rem; margin: 0; padding: 0.4rem 1rem 0 }
figcaption h2 { color: var(--ink) }
figcaption > :is(small, label) { font-size: 0.8125rem; font-weight: 400; color: var(--muted-foreground) }

.turn { fill: var(--paper); stroke: var(--ink); stroke-width: 2 }

/* A rim of paper keeps a number readable where it crosses a line. */
.figure .label { paint-order: stroke; stroke: var(--paper); stroke-width: 3.5px; stroke-linejoin: round }
.figure .leader { stroke: currentColor; opacity: 0.55; pointer-events: none }
.figure .label.strong { font-size: 13px; font-weight: 700 }

@media (width < 60rem) {
  main { grid-template-columns: minmax(0, 1fr) }
  aside { grid-template-columns: repeat(auto-fit, minmax(min(18rem, 100%), 1fr)) }
  .editor { grid-row: span 2 }
  .page { padding-inline: 0.5rem }
}
