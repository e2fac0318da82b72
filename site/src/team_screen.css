.who { display: grid; min-width: 7rem }

/* The titles are cut to two lines, and don't widen their column. */
.blocks { display: grid; grid-template-columns: minmax(0, 1fr); gap: .2rem; min-width: 7.5rem; contain: inline-size; font-size: .8rem }
.blocks > :global(*) { padding: .25rem .4rem }
