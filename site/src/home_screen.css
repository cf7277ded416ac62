.stats { margin-block: 2rem 1.5rem }
.stats dd { color: var(--tone, inherit) }

.plan { display: grid; grid-template-columns: 1fr 27.5rem; gap: 2rem; align-items: start }

@media (width < 60rem) {
  .plan { grid-template-columns: 1fr }
}
