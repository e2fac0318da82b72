.today { display: grid; grid-template-columns: repeat(auto-fill, minmax(min(100%, 19rem), 1fr)); gap: 1rem }
.today .task { flex-direction: column; gap: .25rem; padding: 1rem 1.25rem; border-inline-start-width: 6px }
.today .name { font: 600 1.35rem/1.25 var(--font-heading) }

.week { margin: 0; padding: 0; list-style: none }
.week li { display: grid; grid-template-columns: 7rem minmax(0, 1fr); align-items: center; padding-block: .4rem }
.week li + li { border-top: 1px solid var(--border) }
.date { color: var(--muted-foreground) }
[aria-current] .date { color: var(--primary-text); font-weight: 700 }
.blocks { display: flex; gap: .25rem }
.blocks > :global(*) { flex-basis: 0; min-width: 5rem; padding: .6rem .75rem }
.blocks > :global(.holiday) { flex-grow: 1 }

@media (width < 40rem) {
  .week li { grid-template-columns: 6rem minmax(0, 1fr) }
  .blocks { flex-direction: column }
  .blocks > :global(*) { flex-basis: auto }
}
