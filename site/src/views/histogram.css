output { margin-left: .25rem; color: var(--primary-text) }

/* The margin puts the middle of each bar where the slider's thumbs point. */
.plot { margin-inline: 11px }
.bars, .ticks { display: grid; grid-template-columns: repeat(30, minmax(0, 1fr)) }
.bars { height: 6.5rem; border-bottom: 1px solid var(--faint); cursor: crosshair; touch-action: pan-y; user-select: none }

.bar { display: flex; flex-direction: column; justify-content: end; padding: .3rem 1px 0; min-height: 0 }
.bar i { flex: none; opacity: .3; transition: height .25s }
.bar.chosen { background: color-mix(in srgb, var(--raised) 11%, transparent) }
.bar.chosen i { opacity: 1 }
.bar:not(.chosen) .paired { background: var(--muted-foreground) }
.slides .chosen { cursor: grab }

.paired { background: var(--raised) }
.left-out { background: var(--faint) }

.ticks span { justify-self: center; font-size: .72rem; color: var(--muted-foreground) }
.thumbs { margin-block: -.4rem }
.hint { margin-left: auto }
