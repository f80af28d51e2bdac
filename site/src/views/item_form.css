.item-form {
  display: grid;
  grid-template-columns: repeat(auto-fit, minmax(9.5rem, 1fr));
  align-items: start;
  gap: 0.75rem;
  max-width: none;
}

/* The margin is the height of a label, so that these line up with the fields. */
.mark, .buttons { display: flex; align-items: center; gap: 0.5rem; min-height: 2rem; margin-top: 1.65rem }

/* On a phone there's no field beside them. */
@media (width < 24rem) {
  .mark, .buttons { margin-top: 0 }
}
