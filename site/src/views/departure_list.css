.departures p { max-width: 52rem; font-size: 0.95rem }

.departure { display: grid; font-weight: 400; overflow-wrap: anywhere }

.matches { display: grid; gap: 0.25rem; padding-block: 0.35rem }

.departure-buttons { display: grid; gap: 0.35rem; padding-block: 0.35rem }
.departure-buttons button { margin: 0 }
