.answer { flex: 1 1 22rem; display: grid; gap: .4rem; align-content: start; container-type: inline-size }
.subject { color: var(--muted-foreground); font-weight: 600 }
h2 { font-size: clamp(1.8rem, 3.2vw, 2.7rem); font-weight: 800; line-height: 1.1; letter-spacing: -.025em; color: var(--tone) }

/* Room for the longest explanation stops the charts from jumping while the brush moves. */
.explanation { font-size: 1.05rem; line-height: 1.45; min-height: 4lh; max-width: 38rem }
@container (max-width: 30rem) { .explanation { min-height: 5lh } }
@container (max-width: 24rem) { .explanation { min-height: 6lh } }
