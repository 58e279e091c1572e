.board {
  display: grid;
  grid-template-columns: minmax(0, 1fr);
  align-content: start;
  gap: .75rem;
  width: 100%;
  max-width: 70rem;
  margin-inline: auto;
  padding: .75rem .875rem 2rem;
}
header { display: flex; align-items: center; gap: .5rem }
header h1 { font-size: clamp(1.125rem, 3vw, 1.75rem); line-height: 1.15; overflow-wrap: anywhere }

@media (min-width: 56rem) {
  .board { gap: 1.25rem; padding: 1.5rem 1.5rem 3rem }
}
