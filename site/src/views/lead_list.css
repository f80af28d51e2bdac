.leads p { max-width: 52rem; font-size: 0.95rem }

.departure { display: grid; font-weight: 400; overflow-wrap: anywhere }
