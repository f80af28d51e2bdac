.case-form { display: grid; grid-template-columns: minmax(0, 1fr); gap: 0.75rem }

.fields { display: grid; grid-template-columns: repeat(auto-fit, minmax(13rem, 1fr)); gap: 0.75rem }
.terms { display: grid; grid-template-columns: repeat(auto-fit, minmax(17rem, 1fr)); gap: 0.75rem }

.term header { display: flex; align-items: center; justify-content: space-between }
.term h2 { color: var(--clause) }
