hgroup { min-width: 0; overflow-wrap: anywhere }
small { display: block; font-size: .875rem; font-style: italic; color: var(--foreground) }
.mark { min-width: 3.5rem; white-space: normal; overflow-wrap: anywhere }

/* As cards, a log would be many screens long on a phone, so its columns are squeezed instead. */
@media (max-width: 40rem) {
  main :global(th), main :global(td) { padding-inline: .25rem; font-size: .875rem }
  main :global(th svg) { display: none }
}
