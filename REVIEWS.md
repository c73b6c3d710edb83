# Reviews

## 2027-01-08, of 1612b38
I ran the built server, and used its pages in Chromium at desktop, phone and print widths.
- About 21,000 random orders, ticks, unticks, cancellations, edits, reopenings and changes of traces
  or allergens, over 300 days and with restarts. I checked the washes and the room against trying
  every order, and each expected time and followed sheet against the maker's. Nothing differed.
- Visitors, newcomers and a disabled restaurant; a repeated cancellation; two orders for the last
  batch; two makers editing one flavor; orders closing by the clock, and a restart, under open pages.
- Pasted and unconfirmed traces, odd numbers and names, a day that ends at midnight, and the year 9999.
- A day of 1,440 steps took under a second to tick. With 30 open days, the list of days took 0.03 s
  for 40 flavors and 1.1 s for 200.

### Bugs, worst first
1. **An order can be accepted for another flavor than the one that was ordered.**
   - Input: nobody has ordered Sweet Cream, which has no traces. Bistro types 4 tubs of it and presses
     Order while its connection is down. A maker edits Sweet Cream into Praline, with nuts. A second
     later the connection comes back, and the page sends the order.
   - Right: the order is refused, since the flavor isn't the one that Bistro saw. Ordered tubs mustn't
     turn into another flavor, which is why an ordered one can't be renamed.
   - Seen: the page says "Accepted: 4 tubs of Sweet Cream.", and Bistro has 4 × Praline, with nuts.
     It's accepted in the same way if the maker only adds nuts.
2. **On a phone, a longer allergen pushes the tubs off the maker's run sheet.** This is small.
   - Input: list "cereals with gluten", order a flavor that has it, close orders, and open the run
     sheet 360 pixels wide.
   - Right: each row fits, as it does with "nuts". The maker has to see how many tubs to churn.
   - Seen: the page is 415 pixels wide, and every batch's tubs are off the edge until it's scrolled
     sideways. "sulphur dioxide" makes it 395. A long link in a cancellation's reason widens the
     restaurant's menu too.
3. **Searching the order book for a weekday finds nothing.** This is small.
   - Input: every row's day reads "Monday, Jan 11". Search for Monday.
   - Right: those rows and their total, as a search for "Jan 11" gives.
   - Seen: "No results", and "0 tubs accepted or ready".

### For the owner to decide
I saw each of these, and each could hurt someone. README.md or NOTES.md allows all but the last two.
- **A missing wash after a cancellation.** The sheet is Pecan (nuts), then Rocky Road (cocoa, nuts).
  Tick Pecan, untick it, cancel it, and take nuts off Rocky Road. A nut-free flavor now goes into a
  machine with nuts in it, with no wash and no warning.
- **A missing wash after going back.** The sheet is Vanilla, then Pecan. Tick both and untick both,
  and Vanilla is next, with no wash. The same happens if Pecan is churning but not yet ticked, orders
  are reopened before the day's start, and someone orders Vanilla.
- **A restaurant isn't told that its flavor follows an allergen.** Close a day of Coffee and Mocha,
  and give Coffee nuts. The maker is warned of Mocha, but its restaurant isn't.
- **An allergen that's found late is hard to record.** Adding nuts to a flavor is refused while it's on
  a half-ticked sheet, or if a full day has no time for the wash, so menus go on showing it without.
  On a finished day it's accepted, but those tubs still show as nut-free and ready. They can't be
  unticked or canceled until the old traces are put back.
- **A follower sees what the others have ordered in all.** Bistro's sheet showed Cafe's 3 tubs of a
  flavor that was off the menu. With just two restaurants, that's the other's whole order.
- **Disabling a restaurant leaves its tubs** on the packing list, with nothing to show that it's gone.
- **After a change of TZ, orders close by the old zone.** One was accepted half an hour after the
  day's start, and by then Edit day and Save was refused, since that start had passed.
- **A restaurant gets no notice when a flavor that it has ordered gains an allergen.** The traces on
  its menu just change.
- **"Keep mine" can drop a trace unseen.** One maker adds nuts to Mocha while another is adding sesame.
  The second is told "This changed while you were editing", but the form doesn't say how. Keep mine
  and Save then leave Mocha without nuts.
