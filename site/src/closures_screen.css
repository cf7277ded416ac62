.coverage { display: inline-flex; gap: .6rem; align-items: center; white-space: nowrap }
.coverage progress { width: 6rem }
.meter-label { min-width: 3.5rem }
.danger { font-weight: 700 }
