# Notes

## Open questions
There are none.

## Rules that must always hold
### The machine
- A wash always comes between two batches, unless the second contains every trace left by the first.
- While a day takes orders, there's no wash anywhere else, and every flavor without an allergen runs
  before every flavor with one. No line that does so has fewer washes, though a day that was saved
  before there were allergens keeps its line until its orders, its traces or the list change. A day
  on which an upgrade finds an allergen, with no time to run it last, warns instead.
  SPEC.md's "fewer traces first" starts over after each wash.
- A flavor with a listed allergen is treated as having one, whichever release saved it.
- An upgrade loses no order or tick, and moves no closed day's steps.
- While a day's orders are closed, its line keeps its order and its washes, whether or not anything
  is ticked. So a batch that had a wash before it still has.
- Once any step has been ticked, orders never reopen, even if that tick was taken back.
- Every accepted tub is in exactly one batch, and no batch is more than the machine holds. Only a
  flavor's last batch may be less than full.
- A day's batches and washes always fit its minutes. An order, a reopening, or a change to the day,
  to a flavor's traces or to the list of allergens is refused if they wouldn't.
- Changing the list of allergens never changes a closed day's steps, or anyone's accepted tubs.
- Steps are ticked in order, so a wash can't be skipped. Only the last tick can be taken back.
- A ticked step never changes. A cancellation changes only the rest of the sheet, and the day can't
  be edited while any step is ticked.
- The steps, times and ticks that a restaurant follows are the same as the makers'.
- An expected time is the end of that flavor's last batch, on the sheet as it now stands.

### Orders
- Nobody's accepted tubs are pushed out by someone else's order.
- Only a restaurant can order in its own name, and only while the day takes orders.
- Until then it can always order fewer, or cancel.
- A restaurant only gets added tubs of a flavor whose name and traces it saw when it ordered them.
- If a maker cancels a restaurant's tubs, the restaurant and the order book show how many, with the
  reason. That stays however the order changes later, and nobody can reword it.
- Once a flavor has accepted or canceled tubs on any day, its name can change only in case or spacing.
- The order book's total for a day is that day's accepted and ready tubs, and no others.
- A finished day's menu shows its ordered flavors with the traces that they were made with.

### Who may see and do what
- A **visitor** can only join, sign in or reset a password.
- A **newcomer** has joined, and sees nothing of the creamery until a maker lets them in.
- A **restaurant** sees the days, the menu, how many more tubs of each flavor fit, and its own
  orders. It never learns who else has ordered, and isn't shown the list of allergens. It can
  follow the run sheet of a day whose orders have closed, while it has accepted tubs on that day. It
  can't tick, untick, close or reopen anything. Its packing list has only its own tubs, and its sheet
  has no allergen marks or warning. It may see each flavor's total tubs, even off the menu.
- A **maker** keeps the flavors, the list of allergens and the days, sees every order, ticks the run
  sheet, and lets in, invites or disables restaurants. A maker doesn't order.
- An **admin** is a maker who also gives out roles.

## Other rules
- There's one machine, so a date has one production day, which ends by midnight.
- The machine starts the day clean. The clean-up after the last batch isn't in the day's minutes.
- A batch takes the same time whether it's full or not, and restaurants share batches.
- Traces are compared without regard to case, spacing or invisible characters, so "Mint" and " mint"
  are one trace. An upgrade respells those that an earlier release saved, on every sheet too, and
  drops any that can't be seen. A closed day keeps its washes, and an open one is lined up afresh.
- If that wouldn't fit, the open day keeps its line and goes on taking orders. Fewer tubs are always
  accepted, and more only if a fresh line fits. It's lined up by the first order or cancellation that
  leaves time.
- A trace or an allergen that's empty, or only spaces or invisible characters, is refused with "A trace
  can't be blank.", however long it is.
- There's one list of up to 12 allergens, which starts empty. They're typed and compared as traces
  are, and needn't be any flavor's. A flavor has an allergen if any of its traces is listed. No
  allergen ranks above another, or adds a wash of its own.
- Where lines tie, flavors with no traces open the day, and flavors with the same traces stay
  together. The line doesn't depend on who ordered first, or on how many tubs.
- A change to the list lines up each open day afresh. If any would overrun, the refusal names the
  earliest, and its minutes. Saving the same list again changes nothing.
- A listed trace has a warning sign and bold type on the flavors page and the run sheet, printed too.
  On a phone, a batch's row shows only those traces. Long words wrap, so it never scrolls sideways.
- If an unticked batch without an allergen comes anywhere after a batch with one, ticked or not, the
  sheet warns at its top, printed too, and names each such flavor once. Ticking goes on as usual.
- The printed sheet has no top bar.
- A flavor's form, and the allergens', name each trace that other makers have added or removed since
  the field last held the saved ones, and say which. That shows before and after "Keep mine" too.
- A flavor can't be given another's name, and names are compared in the same way. A space still
  parts two words, so "MintChip" is another name than "Mint Chip".
- Added tubs are refused, saying that the flavor has changed, if its name or traces aren't those on
  the page when the button was pressed. Case, spacing, description and picture don't count.
- An order that its restaurant withdrew leaves no record, so it doesn't stop a flavor's renaming.
- A flavor is never deleted, only taken off the menu. Its accepted tubs stand, but nobody can add any.
- A change to a flavor's traces lines up each open day afresh. On a closed day it adds a wash wherever
  one is now needed, but moves nothing and removes none. It's refused while the flavor is on a
  half-ticked sheet. A finished sheet keeps the old traces, and can't be unticked after that.
- At any stage, a maker can cancel from one to all of a restaurant's tubs of a flavor. They come off
  the flavor's last unticked batches. More than those hold is refused, saying how many can go, so a
  spoiled batch is unticked first.
- If a cancellation leaves only ticked steps, the day is finished. One with no steps stays closed.
- On a closed day, a cancellation only shrinks or removes batches. Two unticked washes in a row then
  become one, and an unticked wash with no batch after it goes. Every other wash stays, even as the
  first step. Editing the day keeps its washes too.
- Unticking a wash doesn't tidy the sheet, so it can leave two in a row, or one at the end, until the
  next cancellation.
- A kept wash is ticked and timed like any other. If the batches around it don't need it, its row
  says that it was kept to be safe.
- A ticked wash's row goes on saying what it did when it was ticked. A ticked batch's "Batch 1 of 2"
  counts the batches that its flavor has now.
- A day can't be opened with a start that has passed, and can only be deleted while it has no orders,
  counting those that a maker canceled.
- Orders close at the day's start, or sooner if a maker closes them.
- Once orders are closed, the sheet can be ticked on any date, early or late. So a past day that was
  never ticked still counts as to be made, and new traces are refused if it would overrun.
- A cancellation isn't mailed. The restaurant sees it when it next opens the app.
- A restaurant's tubs are ready when every batch of their flavor is ticked. From when orders close
  until then, "Your order" says when they're expected, however early or late the ticks come.
- "Follow the run" is in "Your order" just while the restaurant may follow, on a finished day too. The
  page keeps up without a reload, has no boxes or buttons, and links back to the day's menu.
- A restaurant that may not follow is told why, in place of the sheet, even if it was watching. If
  orders are open and it has no tubs either, it's told that orders haven't closed.
- A restaurant is one account, and can order up to 999 tubs of a flavor for a day. The room that
  it's shown is the day's, and so may be more.
- Where restaurants share a name, compared as flavors' names are, makers see each one's email address
  on the packing list, the cancel dialog and the order book. Every restaurant's account counts, even
  if it's disabled or hasn't ordered, and so does anyone else whose orders are on that screen.
- A search of the order book that's just a day, as "Saturday, Mar 20", "Mar 20" or "Mar 20, 2027",
  gives that day's rows alone. Case, spacing and commas don't count. A whole weekday finds its rows,
  and any that have that word in a name or a reason. Any other search matches each word anywhere in a
  row, so for one restaurant's day, use the Restaurant filter.
- Disabling a restaurant leaves its accepted tubs, until a maker cancels them.
- A maker can reopen closed orders, until the day's start or its first tick. That lines the day up
  afresh, without kept washes, and is refused if it then wouldn't fit.
- Editing a day never opens or closes its orders. Closed ones stay closed if the start is made later,
  and while they're open, the start can't be moved to a time that has passed.
