.run-sheet { display: grid; gap: 0.375rem; margin: 0; padding: 0; list-style: none; --scoop-size: 2.25rem }

li { margin: 0; break-inside: avoid }

.step {
  display: flex;
  flex-wrap: wrap;
  align-content: center;
  align-items: center;
  gap: 0.25rem 0.75rem;
  min-height: 3.5rem;
  padding: 0.375rem 0.875rem;
  border: 1px solid var(--border);
  border-radius: var(--radius);
  background: var(--card);
  color: var(--foreground);
  opacity: 1;
}

.step.wash { border-color: transparent; background: var(--water-pale) }
.step.next { border-color: var(--primary); box-shadow: 0 0 0 1px var(--primary) }
.step.done { border-color: transparent; background: var(--muted); color: var(--muted-foreground) }
.step.done strong { text-decoration: line-through }
.step input { flex: none; width: 1.5rem; height: 1.5rem; margin: 0 }
.mark { display: grid; flex: none; place-items: center; width: 1.5rem }
.next .mark { color: var(--primary) }
.drop { display: grid; flex: none; place-items: center; width: var(--scoop-size); color: var(--water); scale: 1.4 }

time { flex: none; width: 4.5em; color: var(--muted-foreground); white-space: nowrap }
.what { display: grid; flex: 1 1 0; overflow-wrap: anywhere }
.what small { color: var(--muted-foreground) }
.tubs { flex: none; min-width: 3.25em; font-weight: 600; text-align: end }

/* The traces share a row with the name. On a phone, the allergens get a line of their own. */
.wide-only { flex: 1.5 1 0 }
.wide-only :global(.traces) { justify-content: end }
.narrow-only { flex: 0 0 100% }
