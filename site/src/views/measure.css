section { grid-template-rows: auto auto 1fr }
dl { display: grid; grid-template-columns: 1fr 1fr; gap: .5rem }
dl > div { padding-left: .55rem; border-left: 3px solid var(--tone); line-height: 1.25 }
dt { font-size: .8rem; font-weight: 600; color: var(--tone) }
.reading { font-size: 1.45rem; font-weight: 750; letter-spacing: -.02em }
.note { font-size: .78rem; color: var(--muted-foreground) }

.gap { fill: var(--raised); opacity: .1 }
.line { fill: none; stroke: var(--tone); stroke-width: 2.5px }
