.ordered { border-color: var(--primary) }
.out { border-style: dashed; background: none; color: var(--muted-foreground); box-shadow: none }
.out :global(.scoop) { opacity: 0.4 }

footer { --gap: 0.5rem }
form { display: grid; grid-template-columns: auto 3.25rem auto 1fr; gap: 0.25rem }
input { min-width: 0; padding-inline: 0; text-align: center }

/* Stet adds its messages to the form, and they get a row of their own below the controls. */
form > :global(:not(button, input)) { grid-column: 1 / -1; order: 1 }
form > button:not(.icon) { justify-self: stretch; margin-inline-start: 0.25rem }
