# Notes

A day is *open* while it takes orders, and *closed* after that. Its *line* is the order of its flavors.

## Rules that must always hold
### The machine
- A wash always comes between two batches, unless the second contains every trace left by the first.
- An open day has no other wash, and runs every flavor without an allergen before every flavor with
  one. No line that does so has fewer washes. Only an upgrade can leave it otherwise, as below.
- A closed day's line keeps its order and its washes, whether or not anything is ticked. So a batch
  that had a wash before it still has.
- Every accepted tub is in exactly one batch, and no batch is more than the machine holds. Only a
  flavor's last batch may be less than full.
- A day's batches and washes always fit its minutes. An order, a reopening, or a change to the day,
  to a flavor's traces or to the list of allergens is refused if they wouldn't.
- A flavor with a listed allergen is treated as having one, whichever release saved it.
- Changing the list of allergens never changes a closed day's steps, or anyone's accepted tubs.
- Steps are ticked in order, so a wash can't be skipped. Only the last tick can be taken back.
- A ticked step never changes. A cancellation changes only the rest of the sheet, and the day can't
  be edited while any step is ticked.
- Closed orders open again only if a maker reopens them, and never after the day's start or its first
  tick, even one that was taken back. Editing a day never opens or closes them.
- An upgrade loses no order or tick, and moves no closed day's steps. It follows every other rule
  too, except that it may respell a trace wherever that's saved, even on a ticked step.

### Orders
- Nobody's accepted tubs are pushed out by someone else's order.
- Only a restaurant can order, in its own name, and only while the day is open. Until it closes, the
  restaurant can always order fewer, or cancel.
- A restaurant only gets added tubs of a flavor whose name and traces it saw when it ordered them.
- If a maker cancels a restaurant's tubs, the restaurant and the order book show how many, with the
  reason. That stays however the order changes later, and nobody can reword it.
- Once a flavor has accepted or canceled tubs on any day, its name can change only in case or spacing.
- An expected time is the end of that flavor's last batch, on the sheet as it now stands.
- The order book's total for a day is that day's accepted and ready tubs, and no others.
- A finished day's menu shows its ordered flavors with the traces that they were made with.

### Who may see and do what
- A **visitor** can only join, sign in or reset a password.
- A **newcomer** has joined, and sees nothing of the creamery until a maker lets them in.
- A **restaurant** sees the days, the menu, how many more tubs of each flavor fit, and its own
  orders. It never learns who else has ordered, and isn't shown the list of allergens.
- A restaurant can **follow** a closed or finished day's run while it has accepted tubs on that day.
  It gets the makers' steps, times and ticks, and so each flavor's total tubs, even off the menu. It
  gets only its own packing list, no allergen marks or warning, and can't change anything.
- A **maker** keeps the flavors, the list of allergens and the days, sees every order, ticks the run
  sheet, and lets in, invites or disables restaurants. A maker doesn't order.
- An **admin** is a maker who also gives out roles.

## Other rules
### Flavors, traces and allergens
- Traces, allergens and names are compared without regard to case, spacing or invisible characters,
  so "Mint" and " mint" are one. A space still parts two words, so "MintChip" isn't "Mint Chip".
- A trace or an allergen that's empty, or only spaces or invisible characters, is refused as blank,
  however long it is. Any other has to fit in 24 characters, both as it's typed and in lower case.
- There's one list of up to 12 allergens, which starts empty, and they needn't be any flavor's
  traces. No allergen ranks above another, or adds a wash of its own.
- A flavor can't be given another's name. An order that was withdrawn doesn't stop its renaming.
- A flavor is never deleted, only taken off the menu. Its accepted tubs stand, but nobody can add any.
- A flavor's form, and the allergens', name each trace that other makers have added or removed since
  the field last held the saved ones. That shows before and after "Keep mine" too.

### Days and their lines
- There's one machine, so a date has one production day, which ends by midnight.
- The machine starts the day clean. The clean-up after the last batch isn't in the day's minutes.
- A batch takes the same time whether it's full or not, and restaurants share batches.
- Orders close at the day's start, or sooner if a maker closes them. So a day can't be opened with a
  start that has passed, and an open day's start can't be moved to one.
- A day can only be deleted while it has no orders, counting those that a maker canceled.
- SPEC.md's "fewer traces first" starts over after each wash. Where lines tie, flavors with no traces
  open the day, and flavors with the same traces stay together. The line doesn't depend on who
  ordered first, or on how many tubs.
- An open day is lined up afresh when its orders, its flavors' traces or the allergens change, and so
  is a day that's reopened, without its kept washes. If a new list would overrun any day, the refusal
  names the earliest, and its minutes. Saving the same list again changes nothing.
- On a closed day, new traces add a wash wherever one is now needed. A finished sheet keeps the old
  traces, and can't be unticked while they differ from the recipes'.
- A closed day loses a wash only by a cancellation. Two unticked washes in a row then become one, and
  an unticked wash with no batch after it goes. Every other is kept, even as the first step, and if
  the batches around it don't need it, its row says that it was kept to be safe.
- An upgrade respells the traces that an earlier release saved, and drops any that leave nothing. It
  lines up each open day that this changes. One that then has no time to run its allergens last keeps
  its line until an order or a cancellation leaves time, and takes more tubs only if a fresh line
  fits. Any other open day keeps the line that it was saved with, until it's next lined up.

### Ordering and canceling
- A restaurant is one account, and can order up to 999 tubs of a flavor for a day. The room that
  it's shown is the day's, and so may be more.
- If a flavor's name or traces aren't those on the page when the button was pressed, added tubs are
  refused, saying that it has changed. Its description and picture don't count.
- At any stage, a maker can cancel from one to all of a restaurant's tubs of a flavor. They come off
  the flavor's last unticked batches. More than those hold is refused, saying how many can go, so a
  spoiled batch is unticked first.
- If a cancellation leaves only ticked steps, the day is finished. One with no steps stays closed.
- A cancellation isn't mailed. The restaurant sees it when it next opens the app.
- A restaurant's tubs are ready when every batch of their flavor is ticked. From when orders close
  until then, "Your order" says when they're expected, however early or late the ticks come.

### The run sheet and other screens
- A closed day's sheet can be ticked on any date, early or late.
- A ticked wash's row goes on saying what it did when it was ticked. A ticked batch's "Batch 1 of 2"
  counts the batches that its flavor has now.
- A listed trace has a warning sign and bold type on the flavors page and the run sheet. On a phone,
  a batch's row shows only those traces. Long words wrap, so it never scrolls sideways.
- If an unticked batch without an allergen comes anywhere after a batch with one, ticked or not, the
  sheet warns at its top, and names each such flavor once. It can still be ticked.
- The printed sheet has those marks and that warning, and no top bar.
- "Follow the run" is in "Your order" just while the restaurant may follow. The page keeps up without
  a reload, and links back to the menu. A restaurant that may not follow is told why in place of the
  sheet, even if it was watching, and while the day is open, that's the reason given.
- Where restaurants share a name, makers see each one's email address on the packing list, the cancel
  dialog and the order book. Every restaurant's account counts, even if it's disabled or hasn't
  ordered, and so does anyone else whose orders are on that screen.
- A search of the order book that's just a day, as "Saturday, Mar 20", "Mar 20" or "Mar 20, 2027",
  gives that day's rows alone. Case, spacing and commas don't count. A whole weekday finds its rows,
  and any that have that word in a name or a reason.
