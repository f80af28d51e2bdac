.item-form {
  display: grid;
  grid-template-columns: repeat(auto-fit, minmax(9.5rem, 1fr));
  align-items: start;
  gap: 0.75rem;
  max-width: none;
}

/* The margin is the height of a label, so that the buttons line up with the fields. */
.buttons { display: flex; gap: 0.5rem; margin-top: 1.65rem }
