.leads p { max-width: 52rem; font-size: 0.95rem }

.departure { display: grid; font-weight: 400; overflow-wrap: anywhere }

.matches { display: grid; gap: 0.25rem; padding-block: 0.35rem }

.lead-buttons { display: grid; gap: 0.35rem; padding-block: 0.35rem }
.lead-buttons button { margin: 0 }
