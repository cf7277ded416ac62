.months { display: grid; grid-template-columns: repeat(auto-fill, minmax(11.5rem, 1fr)); gap: 1.25rem 1.5rem; align-items: start }
.month { display: grid; grid-template-columns: repeat(7, 1fr); gap: 2px; font-size: .78rem; text-align: center }
.month h3 { grid-column: 1 / -1; margin-bottom: .25rem; font-size: .9rem; text-align: start }
.weekday { color: var(--muted-foreground); font-size: .68rem }

.day { display: grid; place-items: center; height: 1.6rem; border-radius: .4rem; color: var(--muted-foreground) }
.closed { background: var(--tone); color: var(--card); font-weight: 700 }
.closed.offered, .closed.settled { background: var(--tone-soft); color: var(--tone); box-shadow: inset 0 0 0 1px var(--tone) }
.closed.unanswered { border: 1px dashed var(--tone); background: var(--tone-soft); color: var(--tone) }

.legend { display: flex; flex-wrap: wrap; gap: .35rem 1rem; margin: 0; padding: 0; color: var(--muted-foreground); font-size: .8rem; list-style: none }
.legend li { display: flex; gap: .35rem; align-items: center; margin: 0 }
.legend .day { width: .9rem; height: .9rem; border-radius: .25rem }
