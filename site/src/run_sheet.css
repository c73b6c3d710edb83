.run-sheet { display: grid; gap: 0.375rem; margin: 0; padding: 0; list-style: none; --scoop-size: 2.25rem }

li {
  display: flex;
  align-items: center;
  gap: 0.75rem;
  min-height: 3.5rem;
  margin: 0;
  padding: 0.375rem 0.875rem;
  border: 1px solid var(--border);
  border-radius: var(--radius);
  background: var(--card);
  break-inside: avoid;
}

li.wash { border-color: transparent; background: var(--water-pale) }
.drop { display: grid; flex: none; place-items: center; width: var(--scoop-size); color: var(--water); scale: 1.4 }

time { flex: none; width: 4.5em; color: var(--muted-foreground); white-space: nowrap }
.what { display: grid; flex: 1 1 6rem; overflow-wrap: anywhere }
.what small { color: var(--muted-foreground) }
.tubs { flex: none; min-width: 3.25em; font-weight: 600; text-align: end }
