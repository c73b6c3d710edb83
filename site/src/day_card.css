.day { position: relative; transition: border-color 0.15s }
.day:hover { border-color: var(--primary) }

/* The heading's link covers the whole card. */
h3 a { color: inherit; font-weight: inherit; text-decoration: none }
h3 a::after { content: ""; position: absolute; inset: 0 }

.tubs:not(.muted) { font-weight: 600 }
.fitting { display: flex; flex-wrap: wrap; --scoop-size: 2rem }
.fitting > span { position: relative }
.fitting small { flex-basis: 100% }
footer { display: block }
