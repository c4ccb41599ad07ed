.cells { display: grid; grid-template-columns: auto repeat(4, minmax(0, 1fr)); gap: 4px }
.heading { align-self: center; font-size: .8rem; font-weight: 600; text-align: center; color: var(--muted-foreground) }
.heading.type { padding-right: .3rem; text-align: right }

.cell { display: grid; gap: 0; justify-content: center; padding: .3rem 0; border-radius: 7px; line-height: 1.2; text-align: center; cursor: pointer; color: var(--tone); background: color-mix(in srgb, var(--tone) 17%, transparent); transition: background-color .2s }
.cell strong { font-weight: 750 }
.cell small { font-size: .72rem; color: inherit; white-space: nowrap }
.cell.verdict-unclear, .cell.verdict-too_few { background: color-mix(in srgb, var(--tone) 6%, transparent) }
.cell.verdict-unclear strong { font-weight: 400 }
.cell:hover { box-shadow: inset 0 0 0 1.5px var(--tone) }
.cell[aria-pressed=true] { background: var(--tone); color: var(--panel) }

.summary { font-size: .9rem }
