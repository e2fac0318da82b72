/* So that a link to the list doesn't put its heading under the top bar. */
section { scroll-margin-top: 4.5rem }

.unrecorded { margin: 0; padding: 0; list-style: none }
.unrecorded li { display: grid; grid-template-columns: 7rem minmax(0, 1fr) auto; align-items: center; padding-block: .4rem }
.unrecorded li + li { border-top: 1px solid var(--border) }
.date { color: var(--muted-foreground) }
.blocks { display: flex; flex-wrap: wrap; gap: .25rem }
.blocks > :global(*) { flex-basis: 0; min-width: 8rem; padding: .6rem .75rem }
.unrecorded .row { --gap: .25rem; margin-inline-start: 1rem }

@media (width < 40rem) {
  .unrecorded li { grid-template-columns: 6rem minmax(0, 1fr); row-gap: .4rem }
  .unrecorded .row { grid-column: 2; margin: 0 }
  .blocks > :global(*) { flex-basis: 100% }
}
