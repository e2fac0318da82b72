hgroup h2 { display: flex; align-items: center; gap: .4em; font-size: 1.6rem }
.stale { opacity: .55; transition: opacity .1s .2s }
.stats { grid-template-columns: repeat(4, auto) }
