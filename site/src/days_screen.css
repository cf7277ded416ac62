.answer { display: flex; flex-wrap: wrap; gap: .5rem .75rem; align-items: center; justify-content: end }
.answer select { width: auto }

.choices { display: flex; gap: .375rem }
.choices button { color: var(--muted-foreground) }
.choices button[aria-pressed=true] { background: var(--tone, var(--muted-foreground)); color: var(--card) }

@media (width < 40rem) {
  .answer, .choices, .answer select { width: 100% }
  .answer select, .answer .free { order: 1 }
  .answer .pill { flex: 1; text-align: center }
  .choices button { flex: 1; flex-direction: column; gap: .15rem; height: auto; padding: .5rem .25rem; font-size: .8rem }
}
