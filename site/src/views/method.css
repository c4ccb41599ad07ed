.method { display: grid; grid-template-columns: repeat(auto-fit, minmax(13rem, 1fr)); gap: 1rem 1.5rem; padding: .75rem .25rem }
h2 { margin-bottom: .25rem; font-size: .95rem }
p { font-size: .88rem; color: var(--muted-foreground) }
