.records { grid-template-columns: minmax(0, 1fr) }
.sides { display: grid; gap: .3rem; width: 100% }

.tenant { display: flex; flex-wrap: wrap; gap: 0 .6rem; align-items: baseline; padding-left: .5rem; border-left: 3px solid var(--tone); text-align: left; overflow-wrap: anywhere }
.tenant small { font-weight: 400; color: var(--muted-foreground) }

.strip { display: flex; gap: 2px; align-items: center; min-width: 14rem }
.strip .vacant { display: flex; flex: 1; height: 1rem; overflow: hidden; border-radius: 2px }
.strip .vacant:focus-visible { outline: 2px solid var(--foreground); outline-offset: 0 }
.earned { flex: none; min-width: 3.3rem; text-align: right }
.gain { color: var(--tone) }

.vacant { background: repeating-linear-gradient(135deg, transparent 0 2px, var(--faint) 2px 3.5px) }
.same { background: var(--tone) }
.later { background: color-mix(in srgb, var(--tone) 38%, var(--panel)) }
.key i:has(+ i) { margin-right: 2px }
