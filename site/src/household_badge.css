.household { display: flex; gap: .65rem; align-items: center; min-width: 0 }
.household > div { display: grid; line-height: 1.3; overflow-wrap: anywhere }
