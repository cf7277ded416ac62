.swap { display: grid; grid-template-columns: 13rem 1fr 11rem; gap: 1rem 1.5rem; align-items: start }
.swap > :global(*) { margin: 0 }
.terms { display: grid; gap: .75rem }
.terms > * { margin: 0; overflow-wrap: anywhere }
.buttons { display: grid; gap: .5rem }

@media (width < 56rem) {
  .swap { grid-template-columns: 1fr }
  .buttons { grid-auto-flow: column }
}

/* The earlier day is on the left. */
.legs { display: grid; grid-template-columns: 1fr 1fr; gap: .5rem }
.legs.we-start .hosting { order: -1 }
.leg .muted { font-size: .875rem; overflow-wrap: anywhere }

.deadline, .remark { display: flex; gap: .5rem; white-space: pre-line }
.deadline :global(svg), .remark :global(svg) { flex: none; margin-top: .2rem; color: var(--muted-foreground) }

.contact { display: grid; grid-template-columns: 5.5rem 1fr; gap: .3rem .75rem; margin: 0 }
.contact dt { color: var(--muted-foreground); font-weight: 400 }
.contact dd { margin: 0; overflow-wrap: anywhere; white-space: pre-line }

.leg.passed { --tone: var(--muted-foreground) }
