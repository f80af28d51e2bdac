.leads p { max-width: 52rem; font-size: 0.95rem }

.departure { display: grid; font-weight: 400; overflow-wrap: anywhere }

.lead-buttons { display: flex; justify-content: end; gap: 0.4rem }
.lead-buttons button { margin: 0 }
