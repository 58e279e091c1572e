.board {
  display: grid;
  grid-template-columns: minmax(0, 1fr);
  align-content: start;
  gap: .75rem;
  width: 100%;
  max-width: 70rem;
  margin-inline: auto;
  padding: .75rem .875rem 2rem;
}
header { display: flex; align-items: center; gap: .5rem }
header h1 { margin: 0; font-size: clamp(1.125rem, 3vw, 1.75rem); line-height: 1.15; overflow-wrap: anywhere }
header a { flex: none; margin-inline-start: auto }

.top { display: grid; grid-template-columns: minmax(0, 1fr); gap: .75rem }
.stack { --gap: .75rem }
.log-half, .chart { margin-block-start: .5rem }

/* On a phone the big button gives up any room that the summary needs, so that its bottom edge never
   moves onto "Call a break". Nor may the browser scroll to keep its top edge still.

   The min-height is what the two share:
   - 14rem is about a usual summary and the gap under it, and 33svh leaves the button a third of the
     screen.
   - 27.75rem is for a short phone. At 360 wide it holds a summary that says it's out of touch and
     a button of 170 pixels, and still ends above the bottom bar when the screen is 600 high.
   - 33rem stops the button growing at about 18rem, on the tallest phones. */
@media (max-width: 30rem) {
  .top.with-button {
    grid-template-rows: auto minmax(4rem, 1fr);
    min-height: clamp(27.75rem, 14rem + 33svh, 33rem);
    overflow-anchor: none;
  }
}

@media (min-width: 56rem) {
  .board {
    grid-template-columns: repeat(2, minmax(0, 1fr));
    grid-template-rows: repeat(4, auto) 1fr;
    gap: 1.25rem 2.5rem;
    padding: 1.5rem 1.5rem 3rem;
  }
  .top { display: contents }
  header, .top > :global(.summary) { grid-column: 1 / -1 }
  .with-button + .stack { margin-block-start: -.5rem }
  .log-half { grid-area: 3 / 2 / span 3 }
  .log-half, .chart { margin-block-start: 0 }
}
