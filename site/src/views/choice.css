.choice { display: grid; gap: .3rem }
.caption { font-size: .85rem; color: var(--muted-foreground) }
.segmented { display: flex; width: 100% }
button { flex: 1; padding-inline: .4rem }
