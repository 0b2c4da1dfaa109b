.pot-form { gap: 1.4rem }
h1, .pot-form { width: 100%; max-width: 46rem; margin-inline: auto }

.choices {
  display: grid;
  grid-template-columns: repeat(auto-fit, minmax(5.4rem, 1fr));
  gap: 0.5rem;
}

.choices label, .switch-tile {
  padding: 0.6rem;
  border: 1px solid var(--input);
  border-radius: var(--radius);
  cursor: pointer;
}

.choices label {
  --drawing-size: 3.6rem;
  position: relative;
  display: grid;
  justify-items: center;
  align-content: center;
  grid-template-columns: 1fr;
  gap: 0.2rem;
  min-height: 3.2rem;
}

/* The whole tile is the radio button, so it's easy to hit. */
.choices input {
  position: absolute;
  inset: 0;
  width: 100%;
  height: 100%;
  margin: 0;
  opacity: 0;
  cursor: pointer;
}

.choices label:has(:focus-visible) { outline: 2px solid var(--ring); outline-offset: 2px }

label:has(:checked) {
  border-color: var(--primary);
  box-shadow: inset 0 0 0 2px var(--primary);
  background: var(--selected);
}

.switch-tile { display: flex; align-items: center; gap: 0.9rem; padding: 0.8rem 1rem }
.switch-tile span { display: grid }
.remove { margin-inline-end: auto; color: var(--destructive) }
