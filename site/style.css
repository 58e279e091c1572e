@import "stet/look";

@palette { color: #12404a; gray: warm }

/* Gray type washes out in sunlight, so even the quiet text is nearly black. */
:root, .light {
  color-scheme: light;
  --background: light-dark(#fdfbf6, #12191b);
  --foreground: light-dark(#12191b, #fdfbf6);
  --muted-foreground: light-dark(#394346, #d5d2ca);
  --primary-text: light-dark(#12404a, #e2f0ee);
  --sea: #12404a;
  --pale-sea: #e2f0ee;
  --dusk: #8a3a0c;
  --pale-dusk: #fde6c6;
  --radius: .75rem;
  --font-size: 1rem;
  --font-heading: Charter, "Iowan Old Style", Georgia, "Liberation Serif", serif;
  font-variant-numeric: lining-nums tabular-nums;
}

/* At the top, a toast never covers the big button. */
.toasts { --toasts-inset: .5rem .5rem auto auto }
.toast { font-size: 1.125rem; font-weight: 600; overflow-wrap: anywhere }

/* A long one scrolls, and one that has an OK needs no × as well. */
.toast { max-height: 42svh; overflow-y: auto; align-items: safe center }
.toast button + button { display: none }

del { text-decoration: line-through 2px var(--dusk) }

.account-link { color: inherit; text-decoration: none }

.welcome { display: grid; justify-items: center; gap: 1rem; padding-block: 2.5rem 1rem; text-align: center }
.welcome > svg { width: 3.5rem; height: 3.5rem; color: var(--dusk); stroke-width: 1.5 }
.welcome > * { margin: 0 }
.welcome > p { max-width: 26rem }
.welcome > .row { justify-content: center }

.sign-in { width: 100%; max-width: 24rem; margin-inline: auto }
.sign-in button { width: 100%; min-height: 2.75rem }
.signed-out { visibility: hidden }
.sign-in-again { width: 26rem; border: 0; background: none; box-shadow: none }
.sign-in-again[open] { display: grid; gap: 1rem }
.sign-in-again > .row { order: -1 }
.sign-in-again::backdrop { background: var(--background) }
fieldset[name=code] { display: contents }
