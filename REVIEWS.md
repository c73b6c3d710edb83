# Reviews

## 2027-01-08, of 1612b38
I ran the built server, and used its pages in Chromium at desktop, phone and print widths.
- About 21,000 random orders, ticks, unticks, cancellations, edits, reopenings and changes of traces
  or allergens, over 300 days and with restarts. I checked the washes and the room against trying
  every order, and each expected time and followed sheet against the maker's. Nothing differed.
- Visitors, newcomers and a disabled restaurant; a repeated cancellation; two orders for the last
  batch; two makers editing one flavor; orders closing by the clock, and a restart, under open pages.
- Pasted and unconfirmed traces, odd numbers and names, a day that ends at midnight, and the year 9999.
- A day of 1,440 steps took under a second to tick. With 30 open days, the list of days took 0.03 s
  for 40 flavors and 1.1 s for 200.

### Bugs, worst first
1. **An order can be accepted for another flavor than the one that was ordered.**
   - Input: nobody has ordered Sweet Cream, which has no traces. Bistro types 4 tubs of it and presses
     Order while its connection is down. A maker edits Sweet Cream into Praline, with nuts. A second
     later the connection comes back, and the page sends the order.
   - Right: the order is refused, since the flavor isn't the one that Bistro saw. Ordered tubs mustn't
     turn into another flavor, which is why an ordered one can't be renamed.
   - Seen: the page says "Accepted: 4 tubs of Sweet Cream.", and Bistro has 4 × Praline, with nuts.
     It's accepted in the same way if the maker only adds nuts.
2. **On a phone, a longer allergen pushes the tubs off the maker's run sheet.** This is small.
   - Input: list "cereals with gluten", order a flavor that has it, close orders, and open the run
     sheet 360 pixels wide.
   - Right: each row fits, as it does with "nuts". The maker has to see how many tubs to churn.
   - Seen: the page is 415 pixels wide, and every batch's tubs are off the edge until it's scrolled
     sideways. "sulphur dioxide" makes it 395. A long link in a cancellation's reason widens the
     restaurant's menu too.
3. **Searching the order book for a weekday finds nothing.** This is small.
   - Input: every row's day reads "Monday, Jan 11". Search for Monday.
   - Right: those rows and their total, as a search for "Jan 11" gives.
   - Seen: "No results", and "0 tubs accepted or ready".

### For the owner to decide
I saw each of these, and each could hurt someone. README.md or NOTES.md allows all but the last two.
- **A missing wash after a cancellation.** The sheet is Pecan (nuts), then Rocky Road (cocoa, nuts).
  Tick Pecan, untick it, cancel it, and take nuts off Rocky Road. A nut-free flavor now goes into a
  machine with nuts in it, with no wash and no warning.
- **A missing wash after going back.** The sheet is Vanilla, then Pecan. Tick both and untick both,
  and Vanilla is next, with no wash. The same happens if Pecan is churning but not yet ticked, orders
  are reopened before the day's start, and someone orders Vanilla.
- **A restaurant isn't told that its flavor follows an allergen.** Close a day of Coffee and Mocha,
  and give Coffee nuts. The maker is warned of Mocha, but its restaurant isn't.
- **An allergen that's found late is hard to record.** Adding nuts to a flavor is refused while it's on
  a half-ticked sheet, or if a full day has no time for the wash, so menus go on showing it without.
  On a finished day it's accepted, but those tubs still show as nut-free and ready. They can't be
  unticked or canceled until the old traces are put back.
- **A follower sees what the others have ordered in all.** Bistro's sheet showed Cafe's 3 tubs of a
  flavor that was off the menu. With just two restaurants, that's the other's whole order.
- **Disabling a restaurant leaves its tubs** on the packing list, with nothing to show that it's gone.
- **After a change of TZ, orders close by the old zone.** One was accepted half an hour after the
  day's start, and by then Edit day and Save was refused, since that start had passed.
- **A restaurant gets no notice when a flavor that it has ordered gains an allergen.** The traces on
  its menu just change.
- **"Keep mine" can drop a trace unseen.** One maker adds nuts to Mocha while another is adding sesame.
  The second is told "This changed while you were editing", but the form doesn't say how. Keep mine
  and Save then leave Mocha without nuts.

## 2027-01-08, second review, of f920eb9
The code is the same as above, so that review's findings stand. I looked where it hadn't, with the
built server and Chromium. These showed nothing wrong, apart from the bugs below:
- Upgrades from the data of 9817147, fdb6569 and 6c886a9, with open, closed, half-ticked and finished
  days. Each of those releases then refused to start on the newer data.
- Fifteen kills in mid-order, a second server on the same data, a log that's cut short, damaged or
  missing, a changed ADMIN_EMAIL, and an invitation while the mail relay is down.
- Invitations that are repeated, withdrawn or for a higher role. Joining with an address that's taken.
  A role that changes under an open page, and another restaurant signing in at the same browser.
- Ticking and ordering offline, leaving before the reply, a tick under an open cancel dialog, and
  traces typed fast or by a phone's kind of keyboard. Browsers in other zones, and days when the
  clocks change. The order book's filters and totals, and the other screens at 360 pixels.
- A year of orders by 10 restaurants, of 80 flavors. The list of days took 1.2 s with all 365 open, and
  0.06 s with 17. With 20 more pages open, a tick reached its follower within 0.6 s.

I couldn't try out/backup, since this toolchain lacks the part that `stet deploy docker` needs.

### Bugs, worst first
1. **After an upgrade, a flavor's allergen can go unrecognized.** It takes a trace with an unseen
   character, saved by a release from before 0d7e03d.
   - Input: in 9817147, add Almond with a pasted "tree nuts" whose space is a no-break one, and
     Raspberry with pink and seeds. Order both for two days, and close the second. Upgrade. Under Edit
     allergens, pick the "tree nuts" that's offered, and save.
   - Right: Almond has an allergen, since NOTES.md compares traces without regard to spacing or
     invisible characters. The open day runs it last, and the closed day warns of Raspberry.
   - Seen: the list and Almond both show "tree nuts", but Almond's isn't marked. Both days run Almond,
     a wash and Raspberry, with no warning. A zero-width space after "nuts" does the same. Pressing
     Edit and Save on Almond puts it right, but nothing tells the maker to.
2. **Searching the order book for one day can total the whole month.**
   - Input: Bistro has 4 tubs on Jan 11, 5 on Jan 20 and 6 on Jan 27, 2027. Search for Jan 20.
   - Right: that row, and 5 tubs, as a search for Jan 11 gives its row and 4. The book is for billing,
     and has no other way to pick a day.
   - Seen: all three rows, and "15 tubs accepted or ready". Jan 27 gives the same. In a full March,
     Mar 3 gave the month's 3,012 tubs, and not its own 100.
3. **On a phone, People cuts off the address that a maker lets someone in by.** This is small.
   - Input: two newcomers join as Bistro, from orders@bistro-on-main-street.example.com and from the
     same address with .net. Open People 360 pixels wide.
   - Right: each whole address can be read, since it's all that tells a restaurant from a stranger.
   - Seen: both rows read "Bistro", "orders@bistro-on-main-stre…" and "Let in". An invited restaurant
     that's disabled has only "d…" for its address.
4. **Times are an hour out if the clocks change during a run.** This is small, as it takes a night shift.
   - Input: with TZ=America/New_York, open March 14, 2027 from 1:00 AM, with 4 tubs and 20 minutes to a
     batch. Order 24 tubs of one flavor, and close orders.
   - Right: the fourth batch starts at 3:00 AM, and the tubs are expected at 4:00, two hours in.
   - Seen: batches at 2:00, 2:20 and 2:40 AM, which don't exist that night, and "Expected 3:00 AM".

### For the owner to decide
I saw each of these too, and none is in the list above.
- **A missing wash, with no cancellation.** A closed sheet is Pecan (nuts), then Rocky Road (cocoa,
  nuts). Pecan has been in the machine, but isn't ticked. Take nuts off Pecan's recipe, and then off
  Rocky Road's. Rocky Road is now nut-free, and follows with no wash and no warning. README.md warns
  of this only for a flavor that's canceled whole.
- **A day that's worked from the printed sheet forgets its allergens.** If nobody ticks it, NOTES.md
  counts it as still to be made. So when nuts were taken off Pecan the next day, Bistro's menu for the
  past day showed its 4 tubs with "No traces".
- **An upgrade can't know of a tick that was taken back.** A day that was ticked and unticked in
  fdb6569 or 9817147 could be reopened afterward, which lines it up as if the machine were clean.
