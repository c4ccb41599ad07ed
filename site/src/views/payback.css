section { grid-template-rows: auto auto minmax(13rem, 1fr) auto }
.running { color: var(--muted-foreground) }
.running strong { font-size: 1.45rem; font-weight: 750; letter-spacing: -.02em; color: var(--tone) }

.margin { fill: var(--faint); opacity: .3 }
.fill { fill: var(--tone); opacity: .2 }
.line { fill: none; stroke: var(--tone); stroke-width: 3px }
.key i { background: var(--tone, var(--faint)) }
.key .luck { opacity: .5 }

.flag { position: absolute; inset-block: 0; border-left: 1.5px solid var(--paid); pointer-events: none }
.flag span { position: absolute; top: 0; left: -1px; padding: .1rem .45rem; border-radius: 0 4px 4px 0; background: var(--paid); color: var(--panel); font-size: .78rem; font-weight: 600; white-space: nowrap }
.flag.late span { left: auto; right: 0; border-radius: 4px 0 0 4px }
