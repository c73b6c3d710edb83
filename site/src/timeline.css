.timeline { display: grid; gap: 0.25rem; padding-block: 0.75rem; print-color-adjust: exact }

.blocks {
  display: flex;
  height: 3.5rem;
  padding: 3px;
  overflow: hidden;
  border: 1px dashed var(--input);
  border-radius: var(--radius);
}

.slot > div {
  height: 100%;
  margin-inline: min(1px, 10%);
  border-radius: 0.5rem;
  box-shadow: inset 0 0 0 1px #4a2c2026;
}

.wash { background: repeating-linear-gradient(135deg, var(--water) 0 2px, var(--water-pale) 2px 7px) }
.done { opacity: 0.3 }
