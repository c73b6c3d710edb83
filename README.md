# Churning Order

A small creamery's orders and run sheets. Makers list flavors with the traces that each leaves in the machine, and open production days. Restaurants see how many tubs of each flavor still fit a day, and order them. The app groups the tubs into batches, lines them up with washes where they're needed, and gives the makers a run sheet to tick off and a packing list. NOTES.md has the rules.

## Starting it
It's written in Stet. Its tests and `stet run --watch` need Node 22.15 or later.

    ADMIN_EMAIL=you@example.com ADMIN_PASSWORD=… stet run --watch

Open http://127.0.0.1:8081, sign in, add some flavors and open a day. To order, create a restaurant's account in a private window, and let it in under People. `stet run` prints the mail that it would send, which has the code to join.

An admin is a maker who also gives out roles, and can demote or disable any other admin.

## What's proved and what's tested
`stet prove --thorough` proves these, taking the word of Stet's store for how it saves rows:
- A day's steps have a wash between two batches exactly when the second lacks a trace of the first. So no trace reaches a flavor that doesn't list it, however many batches later.
- The batches add up to the day's tubs of each flavor, and none is empty or more than the machine holds.
- Lining flavors up puts fewer traces first, and loses or repeats none.
- No mutation saves a day whose batches and washes take more than its minutes. That's checked on every save, and the proof is that the check's sum is right and that nothing skips it.
- A day's flavors, tubs and settings don't change while any step is ticked, and ticks move one step at a time.
- A restaurant changes only its own order, and only while the day is open. Working out when it closes is only tested.
- Outside the store's own rules, one function opens saved orders, and only for their restaurant or a maker.

The server checks these on every change, and tests break each on purpose, but they aren't proved:
- A day's tubs are just those that were accepted, and they're saved lined up.
- An unfinished day goes by its flavors' current traces.
- Only makers change flavors and plan days. All that they can do to an order is cancel tubs with a reason.

The rest is only tested, by `stet test --thorough --scripts`:
- The line has the fewest washes of any that runs fewer traces first. That's compared with trying every such order.
- An order that fits is accepted, the room that's shown is exact, and ordering fewer never overruns a day.
- A restaurant can't tell who else has ordered. It can tell roughly what, from the room that's left.
- What each screen shows, including the run sheet that's drawn from the steps.
- Races, stale screens, lost replies, crashes and restarts.

## The code
- src/schedule.stet makes batches and washes, src/line_up.stet orders the flavors, and src/day.stet says what fits. None of them touches the store.
- src/state.stet is what's saved, src/rules.stet is how it may change, and src/access.stet is who may see it. The files that src/routes.stet lists have the queries and mutations.
- site/ is the page, which starts in site/src/app.stet, and share/ has the types that both sides use.
- Run `stet accept` after changing a saved type.

The page uses Stet's look, data table, MultiSelect, dialogs, menus, toasts, tooltips and icons. The run sheet isn't a data table, since it must never be sorted or filtered, and People is a short list with nothing to sort. The timeline is drawn by hand, since there's no part for charts.

## Putting it online
Stet's pages are experimental, and `stet doc KNOWN.pages` lists their known bugs.

For a hosting service, run `stet release --verify --target x86_64-linux-gnu` and then `stet deploy docker`, which adds a Dockerfile and out/backup. Ship everything in out/, and give it these settings. `stet doc DEPLOY BACKUPS` has the rest.
- HOST=0.0.0.0 serves other machines, and PORT is 8080 by default. HOSTS lists the names that people call it by, separated by commas, such as notes.example.com or a router's nas.lan or nas.fritz.box. The server refuses any other, apart from an address or a local name such as localhost.
- STET_BEHIND_PROXY=https says that a proxy in front of it handles TLS. With no proxy, as on a local network, set it to `none`. Passwords and cookies then travel unencrypted.
- DATA is the folder that it saves in, which has to be on a disk that lasts. After the first start, set DATA_THERE=1, so that it won't start empty if that disk is missing. Back it up with `out/backup --from FOLDER --to NEW_FOLDER`, and never with cp.
- TZ is the creamery's time zone, such as America/New_York, which decides when orders close. Without it, the machine's zone is used, and in a container that's often UTC.
- ADMIN_EMAIL and ADMIN_PASSWORD add an admin. Use an address that's yours, since its mail can reset the password. If no admin can sign in, a new address adds another.
- SMTP is the mail relay's HOST:PORT, and SMTP_LOGIN is user:password@HOST if it needs a login. MAIL_FROM is the sender's address, and SITE_URL is where a mail's links lead.
