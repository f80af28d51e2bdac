.case-form { display: grid; grid-template-columns: minmax(0, 1fr); gap: 0.75rem }

.fields { display: grid; grid-template-columns: repeat(auto-fit, minmax(13rem, 1fr)); gap: 0.75rem }

/* Two terms to a row leave room for each one's badge. */
.terms { display: grid; grid-template-columns: repeat(auto-fit, minmax(max(17rem, 40%), 1fr)); gap: 0.75rem }

.term header { display: flex; align-items: center; justify-content: space-between }
.term h2 { color: var(--clause) }
