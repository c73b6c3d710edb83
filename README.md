# Churning Order

This web app takes restaurants' orders for a small creamery, and lines up each day's flavors so that the machine needs as few washes as it can.

The creamery's makers list their flavors with the traces that each leaves in the machine, such as cocoa or mint, and say which traces are allergens. They open production days, and restaurants order as many tubs as still fit. The app groups the tubs into batches, runs allergens last, and adds a wash wherever a trace would taint the next flavor. The makers get a run sheet to tick off and a packing list, and each restaurant is told when to expect its tubs. NOTES.md has the rules in full.

## An example
You need Stet, and Node 22.15 or later. Start the server from this folder, where it saves its data in data/.

    ADMIN_EMAIL=maker@example.com ADMIN_PASSWORD=churning-order stet run --watch

1. When it says to, open http://127.0.0.1:8081, and sign in with that address and password. You're now an admin, which is a maker who also gives out roles and can demote or disable any other admin.
2. Go to **Flavors**, and use **New flavor** to add Vanilla with no traces, Mocha with `cocoa` and `coffee`, and Raspberry with `pink` and `seeds`. Press Enter after each trace.
3. Go to **Days**, and press **New day** and then **Open for orders**. That opens tomorrow from 8:00 AM, with 4 tubs to a batch, 20 minutes for a batch and 15 for a wash.
4. Open the same address in a private window, press **Create an account**, and join as Bistro with bistro@example.com. No mail is sent, so copy the code from the server's terminal.
5. In the maker's window, go to **People**, and press **Let in**.
6. In Bistro's window, choose the day, and order 3 tubs of Raspberry, 6 of Mocha and 4 of Vanilla.
7. In the maker's window, go to **Days**, choose the day, and press **Close orders**.

The maker now has this run sheet.

| Time | Step | Tubs |
|-|-|-|
| 8:00 AM | Vanilla | 4 |
| 8:20 AM | Mocha, batch 1 of 2 | 4 |
| 8:40 AM | Mocha, batch 2 of 2 | 2 |
| 9:00 AM | Wash, which clears cocoa and coffee | |
| 9:15 AM | Raspberry | 3 |

Bistro is told to expect its Vanilla at 8:20, its Mocha at 9:00 and its Raspberry at 9:35. When the maker ticks the first step, Bistro's Vanilla is shown as ready.

## What a maker has to work around
The app can't know what's in the machine, so once a day's orders have closed, its line keeps its order and its washes. That has limits:
- **If you take a trace off a flavor that has been in the machine unticked, wash unprompted.** The sheet takes it that the batch is still to come, without that trace.
- A kept wash may be needless. It still takes its minutes.
- New allergens or traces can leave the line out of order. The sheet then warns, but nothing moves.
- A maker who goes back to churn an earlier step again has to wash unprompted. So does one who reopens orders once a batch has been in the machine, since the new line starts clean.
- A flavor that's canceled whole leaves its washes, but not its traces. So if it was in the machine, and its traces or the next flavor's then change, wash unprompted too. Nor does the sheet warn of its allergens any more.

There are other limits too:
- **A day that's worked from paper has to be ticked afterward.** Until then it counts as still to be made, and its tubs are shown with the recipes' current traces.
- **A sheet's times ignore a change of the clocks,** and so do the times that restaurants are told to expect.
- A restaurant isn't told if a flavor that it has ordered gains an allergen, or runs after one. Tell it yourself.
- A flavor can't gain a trace while it's on a half-ticked sheet, or if a day has no time for the wash. Take it off the menu until it can. Finished tubs keep the traces that they had.
- Disabling a restaurant leaves its tubs, so cancel them too.
- If another maker changes some traces and changes them back while you're editing them, your form may save without offering "Keep mine". It still names their change, so read that before you save.
- A search of the order book such as "Bistro Mar 20" is matched word by word, and can total other days too. For one restaurant's day, search for just the day, and use the Restaurant filter.
- On a phone, People cuts off long email addresses, so let newcomers in on a wider screen.
- If an upgrade finds an allergen on an open day that has no time to run it last, the sheet warns. To line it up, give the day more minutes, and then close and reopen its orders.
- Don't reopen a day that was ticked and unticked in an early release, which kept no record of that.

## What's proved
`stet prove --thorough` proves these rules of what the server saves and sends, whenever it accepts a request. The proofs trust Stet's libraries to save the data and to say who is calling. They don't cover data that an earlier release saved, or its upgrade.

- A run sheet has a wash between two batches whenever the second lacks a trace of the first. Until the day is finished, it goes by the traces that its flavors have now.
- While a day takes orders, it has no other wash, and its allergens run last.
- A day makes just the tubs that its orders have. An order is saved with the number that was asked for, and only gains tubs with the traces that it names.
- Once orders close, the flavors keep their order, and one that had a wash before it still has.
- Steps are ticked one at a time, a ticked step never changes, and orders never reopen after a tick.
- A maker's sheet has every step at its time, and warns of each allergen-free flavor that's still to be churned after an allergen.
- A restaurant can only follow a closed day on which it has tubs, and is sent the makers' steps, times and ticks. An expected time is the end of that flavor's last batch.
- Only makers change flavors, allergens and a day's settings or ticks. A restaurant changes only its own order, and only until orders close.
- All that a maker can do to an order is cancel tubs, with a reason that's never removed or reworded.
- Apart from the server's own checks, an order is only read for its restaurant or for a maker. A restaurant's menu, and the run that it follows, depend on the others' orders only through the day's totals.

Two more rules are checked on every call, and what's proved is that the check is right and that nothing skips it. A day's batches and washes fit its minutes, and when a day is lined up, no order that runs allergens last has fewer washes. The server also checks all of src/rules.stet on every change, including an upgrade, and saves nothing if a rule is broken.

## What's only tested
`stet test --thorough --scripts` tests the rest, including the example above.

- A fair request is accepted, the room that's shown is exact, and ordering fewer never overruns a day. The server is compared with a plain model of one day.
- The search always finds the best line, and settles ties as NOTES.md says. It's compared with trying every order for up to ten flavors, and is run on hundreds.
- Traces and names match however they're typed, and a blank trace is refused.
- Orders close at the right moment by the creamery's clock.
- A cancellation merges or drops the right washes, and no flavor is tainted after a spoiled batch.
- An upgrade respells old traces and loses no order or tick. Those tests start on a stand-in for the early releases.
- Visitors and newcomers are kept out, and no other reply tells a restaurant who has ordered or which traces are listed as allergens. The room and the order of the steps may hint at that list.
- Each screen shows the right things, such as times of day, the packing list and the order book's totals. It keeps up without a reload, and the run sheet and the menu fit a phone. How the sheet prints was only looked at.
- Races, stale screens, lost replies, crashes and restarts lose nothing.
- With 30 open days of 40 flavors, a restaurant's list of days comes within a second.

## The code
- src/schedule.stet makes batches and washes, and src/line_up.stet orders the flavors. src/day.stet has a day's stages and times, and its parts line up an open day and cut a closed one. None of them touches the store.
- src/state.stet is what's saved, src/rules.stet is how it may change, and src/access.stet is who may see it. src/respelling.stet brings an earlier release's traces up to date at each start. The files that src/routes.stet lists have the queries and mutations.
- The files whose names end in `_proofs` have the lemmas, and say what the claims mean. Nothing in them runs.
- site/ is the page, which starts in site/src/app.stet. share/ has the types that both sides use, and share/trace.stet says what a trace may be.
- test/ has the scripts that run the built server. test/play.sh starts the browser through scripts/chromium.sh, which says why.
- Run `stet accept` after changing a saved type. An earlier release may refuse what a later one has saved, so back up before you upgrade.

The page uses Stet's look, data table, MultiSelect, dialogs, menus, toasts, tooltips and icons. The run sheet isn't a data table, since it must never be sorted or filtered, and People is a short list with nothing to sort. The timeline is drawn by hand, since there's no part for charts.

## Putting it online
Stet's pages are experimental, and `stet doc KNOWN.pages` lists their known bugs.

For a hosting service, run `stet release --verify --target x86_64-linux-gnu` and then `stet deploy docker`, which adds a Dockerfile and out/backup. Ship everything in out/, and give it these settings. `stet doc DEPLOY BACKUPS` has the rest.
- HOST=0.0.0.0 serves other machines, and PORT is 8080 by default. HOSTS lists the names that people call it by, separated by commas, such as notes.example.com or a router's nas.lan or nas.fritz.box. The server refuses any other, apart from an address or a local name such as localhost.
- STET_BEHIND_PROXY=https says that a proxy in front of it handles TLS. With no proxy, as on a local network, set it to `none`. Passwords and cookies then travel unencrypted.
- DATA is the folder that it saves in, which has to be on a disk that lasts. After the first start, set DATA_THERE=1, so that it won't start empty if that disk is missing. Back it up with `out/backup --from FOLDER --to NEW_FOLDER`, and never with cp.
- TZ is the creamery's time zone, such as America/New_York, which decides when orders close. Without it, the machine's zone is used, and in a container that's often UTC. If you change it later, press Edit day and Save on each coming day, or its orders will close by the old zone.
- ADMIN_EMAIL and ADMIN_PASSWORD add an admin. Use an address that's yours, since its mail can reset the password. If no admin can sign in, a new address adds another.
- SMTP is the mail relay's HOST:PORT, and SMTP_LOGIN is user:password@HOST if it needs a login. MAIL_FROM is the sender's address, and SITE_URL is where a mail's links lead.
