.summary {
  --tone: var(--sea);
  display: grid;
  gap: .875rem;
  padding: 1rem;
  border: 1px solid color-mix(in srgb, var(--tone) 25%, transparent);
  border-radius: 1.25rem;
  background: linear-gradient(var(--pale-sea), #fff 75%);
}
.summary.late { --tone: var(--dusk); background: linear-gradient(var(--pale-dusk), #fff 75%) }

.verdict { display: grid; grid-template-columns: auto 1fr; gap: .25rem .5rem; align-items: center; align-content: center }
.verdict :global(svg) { width: 1.5rem; height: 1.5rem; color: var(--tone) }
.verdict h2 { margin: 0; font-family: var(--font-heading); font-size: clamp(1.125rem, 5.4vw, 1.875rem); font-weight: 700; line-height: 1.15 }

/* There's room for two lines, so that a change of verdict seldom moves the big button. */
.verdict p { grid-column: 1 / -1; min-height: 2lh; margin: 0; line-height: 1.35 }

dl { display: flex; justify-content: space-between; gap: .5rem; margin: 0 }
dl > :last-child { max-width: 44% }
dd b { display: inline-block }
dt, dd { margin: 0; color: var(--foreground); font-size: clamp(.75rem, 3.6vw, 1rem) }
dt { white-space: nowrap; font-weight: 600 }
.figure { font-size: clamp(1.25rem, 6.6vw, 2.5rem); font-weight: 700; line-height: 1.15; letter-spacing: -.02em; text-wrap: balance }

.strip {
  grid-column: 1 / -1;
  display: flex;
  justify-content: space-between;
  height: .75rem;
  overflow: hidden;
  border: 1.5px solid var(--foreground);
  border-radius: .375rem;
  background: #fff;
}
.made { background: var(--sea) }
.cut { background: repeating-linear-gradient(120deg, var(--dusk) 0 2px, var(--pale-dusk) 2px 6px) }
.out-of-touch { grid-column: 1 / -1; margin: 0; font-size: .9375rem; line-height: 1.25 }

@media (min-width: 56rem) {
  .summary { grid-template-columns: 1fr 1fr; gap: 1.25rem 2.5rem; padding: 1.5rem 1.75rem }
  .verdict :global(svg) { width: 2rem; height: 2rem }
}
