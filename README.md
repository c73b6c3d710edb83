# Churning Order

A small creamery's orders and run sheets. Makers list flavors with the traces that each leaves in the machine, say which traces are allergens, and open production days. Restaurants see how many tubs of each flavor still fit a day, and order them. The app groups the tubs into batches, lines them up with allergens last and the fewest washes, and gives the makers a run sheet to tick off and a packing list. Once orders close, a restaurant is told when to expect its tubs, and can follow the sheet. NOTES.md has the rules.

## Starting it
It's written in Stet. Its tests and `stet run --watch` need Node 22.15 or later.

    ADMIN_EMAIL=you@example.com ADMIN_PASSWORD=… stet run --watch

Open http://127.0.0.1:8081, sign in, add some flavors and open a day. To order, create a restaurant's account in a private window, and let it in under People. `stet run` prints the mail that it would send, which has the code to join.

An admin is a maker who also gives out roles, and can demote or disable any other admin.

## What a maker has to work around
The app can't know what's in the machine, so once a day's orders have closed, its line keeps its order and its washes. That has limits:
- **If you take a trace off a flavor that has been in the machine unticked, wash unprompted.** The sheet takes it that the batch is still to come, without that trace.
- A kept wash may be needless. It still takes its minutes.
- New allergens or traces can leave it out of order. The sheet then warns, but nothing moves.
- A maker who goes back to churn an earlier step again has to wash unprompted. So does one who reopens orders once a batch has been in the machine, since the new line starts clean.
- A flavor that's canceled whole leaves its washes, but not its traces. So if it was in the machine, and its traces or the next flavor's then change, wash unprompted too. Nor does the sheet warn of its allergens any more.

There are other limits too:
- **A day that's worked from paper has to be ticked afterward.** Until then it counts as still to be made, and its tubs are shown with the recipes' current traces.
- **A sheet's times ignore a change of the clocks,** and so do the times that restaurants are told to expect.
- A restaurant isn't told if a flavor that it has ordered gains an allergen, or runs after one. Tell it yourself.
- A flavor can't gain a trace while it's on a half-ticked sheet, or if a day has no time for the wash. Take it off the menu until it can. Finished tubs keep the traces that they had.
- Disabling a restaurant leaves its tubs, so cancel them too.
- On a phone, People cuts off long email addresses, so let newcomers in on a wider screen.
- If an upgrade finds an allergen on an open day that has no time to run it last, the sheet warns. To line it up, give the day more minutes, and then close and reopen its orders.
- Don't reopen a day that was ticked and unticked in an early release, which kept no record of that.

## What's proved and what's tested
`stet prove --thorough` proves the rules below. They all share these limits:
- They stop at the server's reply. What a page shows is only tested.
- They say what holds when a request is accepted. That a fair one isn't refused is only tested.
- A day is open while it takes orders, and closed after that. Working out when it closes is only tested.
- They trust Stet's libraries to save the data and to say who is calling, and they don't cover data that an earlier release saved, or the change that respells its traces as the server starts.

**The machine**
- Each batch has the traces that its day has saved for its flavor, and until the day is finished those are the recipe's current ones. Saving the traces that a maker typed, each in one spelling, is only tested.
- There's a wash between two batches whenever the second lacks a trace of the first, and while a day takes orders there's no other. So no trace reaches a flavor that doesn't list it, however many batches later. That's for one sheet, followed in order from a clean machine. Canceling spoiled batches is only tested, and "What a maker has to work around" says when a maker has to wash unprompted.
- A day has just as many tubs of each flavor as its orders do. They're made in full batches, and then one for any that are left over.
- While a day takes orders, its line, its steps and its run sheet have allergens last, unless an upgrade found one early.
- Whenever an open day's line or the list of allergens changes, or a day is reopened, no line with allergens last has fewer washes than the one that's saved. That's checked each time that a day is lined up, and the proof is that the check is enough and that nothing skips it. That the check always passes, and how ties are settled, are only tested. A day that already had an allergen early is left out. That it keeps its line only while a fresh one wouldn't fit is checked on every change.
- A change to the list of allergens changes no closed day, and no order. Saving the allergens that a maker typed is only tested.
- No day is saved whose batches and washes take more than its minutes. That's checked on every save, and the proof is that the check's sum is right and that nothing skips it.

**The run sheet**
- The sheet that a maker is sent has one line for each step, in order, with its time. A batch has its flavor's name, traces and tubs, and a wash has the traces that it clears. The "Batch 1 of 2" numbering is only tested.
- A maker's sheet warns of each allergen-free flavor that has an unticked batch anywhere after a batch with an allergen. It names each once, and no others.
- A tick is only accepted for a step that's as the maker saw it, once orders have closed, and it changes no other step's tick.
- A ticked step keeps its place and its time. A ticked batch keeps its flavor, traces and tubs, and a ticked wash the traces that it clears. Ticks move one step at a time.
- While a day's orders are closed, its flavors keep their order, and one that had a wash before it still has. If that flavor is canceled, the next one gets the wash. Just which washes are merged, dropped or added is only tested.
- Orders never reopen once a step has been ticked, even if that was taken back.
- A flavor counts as made just when all of its batches are ticked. Marking tubs as ready from that is only tested.

**Following the run**
- A restaurant that follows a run is sent the same steps, times and ticks as a maker would be.
- It's only sent them once it has been let in and the day's orders have closed, and while it has accepted tubs on that day. Which refusal it gets otherwise is only tested.
- An expected time is when that flavor's last batch ends on the makers' sheet. There's none while orders are open. Once they've closed, each line of "Your order" has one until it's ready. Turning its minutes into a time of day is only tested.

**Orders**
- An accepted order is saved with the number of tubs that was asked for, and keeps those of its other flavors. That the menu, the packing list and the order book show the saved numbers is only tested.
- An order only adds tubs if their flavor has the name that the order gives, but for case and spacing, and they're planned with just the traces that it gives. That the page sends what it showed, and comparing the names, are only tested.
- A restaurant changes only its own order, and only while the day is open.
- Editing a day's start or settings leaves its orders open if they were open, and closed if they were closed.
- All that a maker can do to an order is cancel tubs, and the order then loses and records just the number that they chose, and why. Nobody else can add such a record.
- No later change removes or rewords a cancellation, or deletes its day or its flavor. The menu that the restaurant is sent lists each one. Their count on the list of days, and their rows in the order book, are only tested.
- A flavor with accepted or canceled tubs keeps its name, but for case and spacing. Finding those tubs, and comparing the names, are only tested.
- If a flavor on a menu is also on that day's sheet, it's shown with the traces that its batches have. So a finished day's menu has the traces that the tubs were made with.

**Who may see and do what**
- Only makers change flavors or the list of allergens, plan days or set someone else's name. So a restaurant can't tick, untick, close or reopen anything.
- A saved order is only read for its own restaurant or for a maker, apart from the server's checks on each change.
- A restaurant's menu depends on the others' orders only through the day's totals. So it can tell roughly what they've ordered, from the room that's left, but not who has.
- The run that a restaurant follows has every step, and so shows how many tubs of each flavor are made in all. Beyond those steps, it tells nothing about the others' orders or the list of allergens. That no other reply tells who has ordered is only tested.

The server also checks each rule in src/rules.stet on every change, and tests break each on purpose. Two of them aren't proved. One is that a day that's taking orders is saved in exactly the order that lining up gives, ties included. The other is that respelling old traces loses no order or tick, and moves no closed day's steps. If that were broken, the server wouldn't start, and nothing would be saved.

The rest is only tested, by `stet test --thorough --scripts`:
- Lining up always gives a line. Its washes are compared with going through every order, for up to ten flavors of up to twelve traces each, and it's run on hundreds.
- With 30 open days of 40 flavors, the built server sends a restaurant's list of days within a second.
- An order that fits is accepted, the room that's shown is exact, and ordering fewer or canceling never overruns a day.
- A maker's fair changes, lists of allergens, cancellations and ticks are accepted. For that, src/model.tests compares the server with a plain model of one day.
- After an upgrade, old traces count as new ones do, and each sheet runs its allergens last or warns. Those scenes start on a stand-in for the early releases.
- A search of the order book for a day gives just that day's rows and total.
- A form names the traces that another maker has added or removed, and a blank trace is refused as blank.
- In Chromium, the longest words don't make a run sheet or a menu scroll sideways, from 360 pixels up.
- Makers see an email address just where restaurants share a name, and no restaurant sees one.
- No restaurant is sent the list of allergens. The room that it's shown and the order of the steps that it follows go by the list, and so may hint at it.
- Visitors and newcomers are kept out, and each role is refused what's for a higher one.
- What each screen shows, and that it keeps up without a reload. How the sheet prints was only looked at.
- Races, stale screens, lost replies, crashes and restarts.

## The code
- src/schedule.stet makes batches and washes, src/line_up.stet orders the flavors, and src/day.stet says what fits and what stays of a closed line. None of them touches the store. The lemmas for them are in src/schedule_proofs.stet, src/line_up_proofs.stet and src/day_proofs.stet.
- src/state.stet is what's saved, src/rules.stet is how it may change, src/valid.stet is what's proved to stay true of all of it, and src/access.stet is who may see it. src/respelling.stet brings an earlier release's traces up to date at each start. The files that src/routes.stet lists have the queries and mutations.
- site/ is the page, which starts in site/src/app.stet, and share/ has the types that both sides use.
- Run `stet accept` after changing a saved type. An earlier release may refuse what a later one has saved, so back up before you upgrade.

The page uses Stet's look, data table, MultiSelect, dialogs, menus, toasts, tooltips and icons. The run sheet isn't a data table, since it must never be sorted or filtered, and People is a short list with nothing to sort. The timeline is drawn by hand, since there's no part for charts.

## Putting it online
Stet's pages are experimental, and `stet doc KNOWN.pages` lists their known bugs.

For a hosting service, run `stet release --verify --target x86_64-linux-gnu` and then `stet deploy docker`, which adds a Dockerfile and out/backup. Ship everything in out/, and give it these settings. `stet doc DEPLOY BACKUPS` has the rest.
- HOST=0.0.0.0 serves other machines, and PORT is 8080 by default. HOSTS lists the names that people call it by, separated by commas, such as notes.example.com or a router's nas.lan or nas.fritz.box. The server refuses any other, apart from an address or a local name such as localhost.
- STET_BEHIND_PROXY=https says that a proxy in front of it handles TLS. With no proxy, as on a local network, set it to `none`. Passwords and cookies then travel unencrypted.
- DATA is the folder that it saves in, which has to be on a disk that lasts. After the first start, set DATA_THERE=1, so that it won't start empty if that disk is missing. Back it up with `out/backup --from FOLDER --to NEW_FOLDER`, and never with cp.
- TZ is the creamery's time zone, such as America/New_York, which decides when orders close. Without it, the machine's zone is used, and in a container that's often UTC. If you change it later, press Edit day and Save on each coming day, or its orders will close by the old zone.
- ADMIN_EMAIL and ADMIN_PASSWORD add an admin. Use an address that's yours, since its mail can reset the password. If no admin can sign in, a new address adds another.
- SMTP is the mail relay's HOST:PORT, and SMTP_LOGIN is user:password@HOST if it needs a login. MAIL_FROM is the sender's address, and SITE_URL is where a mail's links lead.
