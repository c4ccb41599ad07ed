/* The shapes stretch to fit, and the labels are HTML so that they keep their size. */
.chart { padding: .6rem .4rem 1.3rem 2.7rem; min-height: 8.5rem; display: grid }
.area { position: relative; touch-action: pan-y; user-select: none; cursor: crosshair; outline-offset: 4px }
.area > * { position: absolute; pointer-events: none }
svg { inset: 0; width: 100%; height: 100%; overflow: visible }
svg :global(path) { vector-effect: non-scaling-stroke; stroke-linejoin: round; stroke-linecap: round }

.gridline { inset-inline: 0; border-top: 1px solid var(--rule) }
.gridline.zero { border-color: var(--muted-foreground) }
.gridline span { position: absolute; right: calc(100% + .4rem); translate: 0 -55%; white-space: nowrap }
.month { top: calc(100% + .25rem); translate: -50% }
.gridline span, .month { font-size: .72rem; color: var(--muted-foreground) }

.cursor { inset-block: 0; border-left: 1px dashed var(--muted-foreground) }
.dot { width: 11px; height: 11px; translate: -50% -50%; border: 2px solid var(--panel); border-radius: 50%; background: var(--tone) }
