.scales { flex: none; width: 18rem; margin-inline: auto }
svg { display: block; width: 100%; overflow: visible; transition: filter .5s ease }

/* In full color, a level beam under uneven piles would look broken. */
.undecided svg { filter: grayscale(1) opacity(.45) }

.stand { fill: var(--faint) }
.pivot { fill: var(--foreground) }
.beam, .pan path { stroke: var(--foreground); stroke-width: 3; stroke-linecap: round }
.pan path { stroke-width: 2 }
.beam, .pan { transition: rotate .5s ease, translate .5s ease }
.coin { fill: var(--paid) }
.vacancy { fill: color-mix(in srgb, var(--lost) 14%, transparent); stroke: var(--lost); stroke-width: 1.2 }

dl { display: grid; grid-template-columns: 1fr 1fr; gap: .5rem; margin: -.2rem -.8rem 0; text-align: center }
dl > div { display: flex; flex-direction: column-reverse; line-height: 1.25 }
dd { font-size: 1.25rem; font-weight: 750; color: var(--tone) }
dt { font-size: .8rem; font-weight: 400; color: var(--muted-foreground) }
