.method { display: grid; grid-template-columns: repeat(auto-fit, minmax(13rem, 1fr)); gap: 1rem 1.5rem; padding: .75rem .25rem }
h2 { margin-bottom: .25rem; font-size: .95rem }
p { font-size: .88rem; color: var(--muted-foreground) }

/* An invented facility has four points and a file has nine, so these leave none alone on its row. */
@media (min-width: 40rem) { .invented { grid-template-columns: repeat(2, 1fr) } }
@media (min-width: 80rem) {
  .invented { grid-template-columns: repeat(4, 1fr) }
  .own { grid-template-columns: repeat(3, 1fr) }
}
