.coverage { display: flex; gap: .6rem; align-items: center; white-space: nowrap }
.coverage progress { width: 6rem }
.danger { font-weight: 700 }
