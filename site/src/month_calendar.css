.month { display: grid; grid-template-columns: repeat(7, minmax(0, 1fr)); gap: .25rem }
.weekday { padding-inline: .5rem; color: var(--muted-foreground); font-size: .8rem }

.day {
  display: flex;
  flex-direction: column;
  align-items: stretch;
  justify-content: start;
  gap: .2rem;
  min-height: 6rem;
  padding: .5rem;
  border: 1px solid var(--border);
  border-radius: var(--radius);
  background: var(--card);
  text-align: start;
}
.day:enabled:hover { border-color: var(--primary) }
.day:disabled { background: none; opacity: .8 }
.day.is-set { background: color-mix(in oklab, var(--freelance) 16%, var(--card)) }
.day[aria-current] { border-color: var(--primary); box-shadow: 0 0 0 1px var(--primary) }
.date, small { color: var(--muted-foreground); font-size: .75rem }
.date { white-space: nowrap }
.amount:not(.muted) { font-weight: 600 }
.holiday { padding-inline: .25rem; color: var(--foreground) }
.note { overflow: hidden; font-style: italic; text-overflow: ellipsis; white-space: nowrap }

@media (width < 40rem) {
  .day { min-height: 4.25rem; padding: .25rem }
  .weekday { padding-inline: .25rem }
  .holiday { margin-inline: -.25rem; padding-inline: 0; font-size: .625rem; text-align: center }
}
