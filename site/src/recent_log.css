header { display: flex; align-items: baseline; justify-content: space-between; margin-block-end: .5rem }

h2 { margin: 0 }

.log { margin: 0; padding: 0; list-style: none }
li { display: flex; flex-wrap: wrap; align-items: center; gap: 0 .625rem; min-height: 3rem; padding: .25rem .5rem; border-top: 1px solid var(--border) }
li > :global(svg) { flex: none; width: 2.25rem; height: 1.25rem }

.what { flex: 1; min-width: 0; overflow-wrap: anywhere }
.took, time { font-size: .875rem; color: var(--muted-foreground); white-space: nowrap }
time { min-width: 4rem; text-align: end }
li > button { flex: none; width: 2.5rem }
.with-buttons time:not(:has(+ button)) { margin-inline-end: 3.125rem }

.abandoned { background: #f1ede4 }
.rewind { background: var(--pale-dusk); font-weight: 600 }
.pause { background: var(--pale-sea); font-weight: 600 }
.waiting { border-top-style: dashed; background: #fff }
small { font-size: .875rem; font-style: italic; font-weight: 500; color: var(--foreground); white-space: nowrap }

/* What's said about a wait has a row of its own, so that it never squeezes the line above. */
.wait { display: flex; flex-wrap: wrap; align-items: center; gap: 0 .625rem; flex: 0 0 100%; min-width: 0; margin: 0; padding-inline-start: 2.875rem }
.wait small { white-space: normal; overflow-wrap: anywhere }
.wait button { min-height: 2.75rem; margin-block: .125rem .25rem; border: 1px solid var(--muted-foreground); background: var(--background) }
