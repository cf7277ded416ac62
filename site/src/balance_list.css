.balance { display: grid; grid-template-columns: 13rem 1fr 11rem; gap: 1rem 1.5rem; align-items: start }
.balance > :global(*) { margin: 0 }
.details { display: grid; gap: .5rem }
.details > * { margin: 0; overflow-wrap: anywhere }
.amount { font-size: 1.1rem }
.sources { padding: 0; font-size: .875rem; list-style: none }
.sources li { margin: 0 }
.their-needs { --gap: .5rem }

@media (width < 56rem) {
  .balance { grid-template-columns: 1fr }
}
