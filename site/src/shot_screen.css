.board {
  display: grid;
  grid-template-columns: minmax(0, 1fr);
  align-content: start;
  gap: .75rem;
  width: 100%;
  max-width: 70rem;
  margin-inline: auto;
  padding: .75rem .875rem 2rem;
}
header { display: flex; align-items: center; gap: .5rem }
header h1 { margin: 0; font-size: clamp(1.125rem, 3vw, 1.75rem); line-height: 1.15; overflow-wrap: anywhere }
header a { flex: none; margin-inline-start: auto }

.halves { display: grid; grid-template-columns: minmax(0, 1fr); gap: 1.25rem 2.5rem; align-items: start }
.stack { --gap: .75rem }

@media (min-width: 56rem) {
  .halves { grid-template-columns: repeat(2, minmax(0, 1fr)); grid-template-rows: auto 1fr }
  .log-half { grid-row: span 2 }
  .board { gap: 1.25rem; padding: 1.5rem 1.5rem 3rem }
}
