.shutter {
  display: grid;
  place-content: center;
  justify-items: center;
  gap: 0;
  width: 100%;
  min-height: clamp(11rem, 31svh, 17rem);
  padding: .75rem;
  border: 3px solid var(--sea);
  border-radius: 1.75rem;
  background: var(--sea);
  color: #fff;
  text-align: center;
  white-space: normal;
  user-select: none;
  touch-action: manipulation;
  transition: scale .1s;
}
.shutter:active { scale: .98 }
.shutter.held { background: #fff; color: var(--foreground) }

.verb { font-size: 1.5rem; font-weight: 600 }
strong { font-size: clamp(4.5rem, 14svh, 7.5rem); font-weight: 700; line-height: 1; letter-spacing: -.03em }
.hint { font-size: 1.0625rem; font-weight: 500; overflow-wrap: anywhere }

/* On a phone the screen sets the button's height, and its words are made to fit. */
@media (max-width: 30rem) {
  .shutter { container-type: size; align-content: safe center; min-height: 0; padding-block: .25rem; overflow: hidden; line-height: 1.2 }
  .verb { font-size: min(1.5rem, 14cqh) }
  strong { font-size: min(7.5rem, 48cqh) }
  .hint { font-size: min(1.0625rem, 13cqh) }
}
