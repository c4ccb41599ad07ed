.refusal { padding: .75rem 1rem; border-left: 3px solid var(--lost); background: color-mix(in srgb, var(--lost) 8%, var(--panel)); overflow-wrap: anywhere }
.refusal ul { display: grid; gap: .25rem; margin: .4rem 0 0; padding: 0; list-style: none; font-size: .9rem }
.meanings { display: grid; grid-template-columns: auto minmax(0, 1fr); gap: .3rem .9rem; font-size: .88rem }
.meanings dt, .meanings dd { margin: 0 }
