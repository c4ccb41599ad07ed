.tally { display: grid; gap: .1rem; font-size: .9rem }
div { display: flex; justify-content: space-between }
dt, dd { margin: 0; color: var(--muted-foreground); font: inherit }
div:last-child { margin-top: .15rem; padding-top: .25rem; border-top: 1px solid var(--rule); font-weight: 700 }
div:last-child > * { color: var(--foreground) }
