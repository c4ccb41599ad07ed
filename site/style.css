@import "stet/look";

@palette { color: #d9590b; gray: warm }

/* Orange and blue always mean the two groups, and green and crimson always mean the result. */
:root {
  --raised: light-dark(#d9590b, #ff9147);
  --unchanged: light-dark(#2f6fa8, #72b0e8);
  --paid: light-dark(#17764a, #5ccb93);
  --lost: light-dark(#b3234f, #ff7c9f);
  --paper: light-dark(#f6f2ec, #161412);
  --panel: light-dark(#fff, #211e1b);
  --rule: light-dark(#e6dfd5, #38332e);
  --faint: light-dark(#c9c0b3, #5c554d);
  --background: var(--panel);
  --radius: 10px;
}

.raised { --tone: var(--raised) }
.unchanged { --tone: var(--unchanged) }
.verdict-paid { --tone: var(--paid) }
.verdict-lost { --tone: var(--lost) }
.verdict-unclear, .verdict-too_few { --tone: light-dark(#5d564e, #b9b0a5) }

html, body { background: var(--paper) }
body { font-variant-numeric: tabular-nums }
h1, h2, h3, p, figure, dl, dd { margin: 0 }

.masthead, .dashboard { max-width: 90rem; margin-inline: auto; padding-inline: clamp(.75rem, 2vw, 1.75rem) }
.masthead { display: flex; flex-wrap: wrap; gap: .75rem; align-items: center; justify-content: space-between; padding-block: 1rem }
.masthead h1 { font-size: 1.6rem; font-weight: 800; letter-spacing: -.02em }
.masthead p { margin: 0; color: var(--muted-foreground); overflow-wrap: anywhere }

.dashboard { display: grid; grid-template-columns: 21rem minmax(0, 1fr); gap: 1.5rem; align-items: start; padding-bottom: 3rem }
.dashboard > aside { display: grid; gap: 1rem }
.dashboard > main { display: grid; grid-template-columns: minmax(0, 1fr); gap: 1rem }

.panel { background: var(--panel); border: 1px solid var(--rule); border-radius: 14px; padding: 1.1rem 1.25rem }

.lead { display: flex; flex-wrap: wrap; gap: .5rem 2rem; align-items: center }
.figure { display: grid; gap: .6rem; min-width: 0 }
.figure hgroup h2 { font-size: 1.05rem }
.figure hgroup p { margin: 0; font-size: .85rem; color: var(--muted-foreground) }
.findings { display: grid; grid-template-columns: repeat(auto-fit, minmax(min(25rem, 100%), 1fr)); gap: 1rem }
.measures { display: flex; flex-wrap: wrap; gap: 1rem }
.measures > * { flex: 1 1 15rem }

dialog.opener { width: min(40rem, 100vw - 2rem) }

/* When a pair becomes a card, its months get a line to themselves. */
.records td:has(.strip) { grid-column: 1 / -1; flex-basis: 100% }

.picker { display: grid; gap: .5rem }
.picker-title { display: flex; align-items: baseline; justify-content: space-between }
.picker-title h2 { font-size: 1rem }
.picker-title button { font-size: .85rem }
.picker-title button:disabled { opacity: .35; text-decoration: none }

.key { display: flex; flex-wrap: wrap; gap: .2rem .9rem; font-size: .8rem; color: var(--muted-foreground) }
.key i { display: inline-block; width: .7rem; height: .7rem; margin-right: .35rem; border-radius: 2px; vertical-align: -.05rem }

/* The controls stay beside whatever they change, as long as they all fit in the window. */
@media (min-width: 60rem) and (min-height: 43rem) {
  .dashboard > aside { position: sticky; top: 1rem }
}

/* In one column, the answer comes first, where it can still be seen while brushing. */
@media (max-width: 59.99rem) {
  .dashboard { grid-template-columns: minmax(0, 1fr); gap: 1rem }
  .dashboard > main { display: contents }
  .lead { order: -1 }
  .panel { padding-inline: .9rem }
}

@media (prefers-reduced-motion: reduce) {
  * { transition: none !important }
}
