.day-card { display: grid; gap: .75rem; scroll-margin-top: 5rem }
.day-card > * { max-width: none; margin: 0 }
.day-card > header { display: flex; flex-wrap: wrap; gap: .5rem 1rem; align-items: center }
.day-card hgroup { flex: 1 1 11rem; min-width: 0 }
.day-card h2 { font-size: 1.15rem; overflow-wrap: anywhere }
.day-card h3 { margin-top: .5rem; font-size: .95rem }
.day-card hgroup p { font-size: .875rem }
.day-card > .link { justify-self: start }

ul { margin: 0; padding: 0; list-style: none }

li {
  display: grid;
  grid-template-columns: 15rem 1fr auto;
  gap: .5rem 1rem;
  align-items: center;
  margin: 0;
  padding-block: .75rem;
  border-top: 1px solid var(--border);
}

li:last-child { padding-bottom: 0 }

.return-day, .terms { display: flex; gap: .5rem; align-items: center; margin: 0; color: var(--muted-foreground) }
:is(.return-day, .terms) b { color: var(--foreground) }
:is(.return-day, .terms) :global(svg) { flex: none }

@media (width < 48rem) {
  li { grid-template-columns: 1fr auto }
  .return-day, .terms { grid-column: 1 / -1; order: 1 }
}
