.traces-field { display: grid; gap: 0.375rem }
.their-changes { display: grid; overflow-wrap: anywhere }
.their-changes:empty { position: absolute }

.tints { display: grid; grid-template-columns: repeat(6, 1fr); gap: 0.25rem; --scoop-size: 2.25rem }

.tints label {
  display: grid;
  grid-template-columns: 1fr;
  place-items: center;
  padding: 0.25rem;
  border: 2px solid transparent;
  border-radius: var(--radius);
  cursor: pointer;
}

.tints label:has(:checked) { border-color: var(--primary); background: var(--muted) }
.tints label:has(:focus-visible) { outline: 2px solid var(--ring); outline-offset: 1px }
