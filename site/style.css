@import "stet/look";

/* The build works out the page's colors from this one. `stet doc PAGE-PARTS.look` has the other settings, and the classes. */
@palette { color: #b8325a; gray: warm }

:root {
  --radius: 0.75rem;
  --font-heading: "Iowan Old Style", "Palatino Linotype", Georgia, serif;
  --water: light-dark(#3d8fc4, #7cc0ea);
  --water-pale: light-dark(#e6f3fb, #15293a);
}

@media print {
  .screen-only, .shell:has(.run-sheet) > header { display: none }
}

.brand, .shopfront strong { font-family: var(--font-heading) }
.brand { font-size: 1.15rem; --scoop-size: 1.75rem }
.my-name { max-width: 12rem; overflow: hidden; text-overflow: ellipsis; white-space: nowrap }
.badge.waiting { background: var(--primary); color: var(--primary-foreground) }
.list > li { align-items: center; column-gap: 0.625rem }
.alert { overflow-wrap: anywhere }
.short-form { max-width: 28rem }

.cards {
  display: grid;
  grid-template-columns: repeat(auto-fill, minmax(min(var(--card-width, 19rem), 100%), 1fr));
  gap: 1rem;
  margin: 0;
  padding: 0;
  list-style: none;
}

.cards > li { display: flex; flex-direction: column; gap: 0.75rem; margin: 0 }
.cards h3 { font-family: var(--font-heading); font-size: 1.2rem; line-height: 1.25 }
.cards > li > footer { margin-top: auto }

.with-aside { display: grid; grid-template-columns: minmax(0, 1fr); gap: 1.5rem; align-items: start }

@media (width >= 56rem) {
  .with-aside { grid-template-columns: minmax(0, 1fr) 21rem }
}

.doorway { max-width: 28rem; padding-block: 8vh }
.shopfront { display: grid; justify-items: center; gap: 0.25rem; text-align: center }
.shopfront strong { font-size: 2.25rem }

.refusal {
  display: grid;
  justify-items: center;
  gap: 1rem;
  max-width: 30rem;
  margin: 12vh auto;
  text-align: center;
  --scoop-size: 5rem;
}

.sign-in { width: 100%; max-width: 24rem; margin-inline: auto }
.sign-in button { width: 100% }
.signed-out { visibility: hidden }
.sign-in-again { width: 26rem; border: 0; background: none; box-shadow: none }
.sign-in-again[open] { display: grid; gap: 1rem }
.sign-in-again > .row { order: -1 }
.sign-in-again::backdrop { background: var(--background) }
fieldset[name=code] { display: contents }
