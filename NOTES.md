# Notes

## Rules that must always hold
1. If I place the proposed orders on time, I don't run out of any part, unless one of its orders is
   flagged as late. If no order is flagged, no demand is late.
2. All the needs for a part are combined before its stock is subtracted, so stock is never counted twice.
3. A proposed order is a whole number of batches, and never a batch more than I need.
4. A confirmed order stays exactly as it is until I receive it, cancel it or undo it, apart from a new day
   that I give it. A new day changes no stock or demand, and no more of any part is proposed with new days
   than without them.
5. An order that had to be placed before today is flagged as late, and isn't hidden.
6. Every proposed order can be traced back to the finished goods that caused it.
7. A change that the screen has accepted is still there after a crash.
8. Starting or loading never replaces or drops stock that I've counted, received or used, unless it has
   shown me the figures and I've agreed, or the stock has come back to the sheet's figure. Declining changes
   nothing, and accepting changes no demand and no confirmed order.
9. The outlook never gives anything out twice: if orders come as expected, every build can begin, and all
   demand can be delivered, on the days that it gives.
10. Builds never wait for each other in a circle.
11. A plan that was saved before there were new days still opens.
12. If the foot says that nothing needs a purchase, canceling it changes no proposal and no row of the outlook.
13. At 80 columns, no figure is shown cut short as if it were whole.

## Other rules

### Demand and stock
- Demand stays, even in a past week, until it's delivered or cleared. The Earlier column adds up every
  week to the left of those in view.
- There are no part deliveries, and no fractions of a unit. Receive the whole order and correct the
  stock, and count tube or cable in a small unit.
- What's typed in a count becomes the stock. If confirmed builds that take the part have an order day of today or
  earlier, the dialog adds all that they take, as in "Include any taken for builds under way (up to 360)."
- On the line below the table, a long name is shortened with `…` so that the stock, batch and days are whole. If
  even those don't fit, the line ends in `…`. A figure that's typed past its cell's width begins with `…`.
- Text that's pasted into the table is ignored.

### Orders
- Days are calendar days, so an order can fall on a weekend. An order for the current week's demand is late
  from Tuesday on.
- Needs are netted by the day, so a day's needs share one order, and a part can have several orders in a week.
- Proposals count a confirmed order from its due date, or its new day if that's earlier. If an order placed today
  couldn't come before then, they count it for every need, so nothing is ordered twice.
- A confirmed order is *first needed* when the stock, the proposals and the confirmed orders that arrive ahead of
  it are used up. That takes every proposal to come on its due date, even a late one that can't.
- An order that's confirmed ahead of its day keeps its dates. It gives no reminder, and isn't flagged when that
  day passes.
- A confirmed order that's flagged still counts as coming. A late part flags only its own order, and not those
  of the assemblies that wait for it.
- A confirmed order keeps its components and its causes as they were when it was confirmed.
- An order's causes are the finished goods behind all the needs on the day that it's due. Earlier ones
  that used up the stock, and later ones that get what's left of the batch, aren't listed.
- A trace names each week's demand once, by the largest figure that the orders behind it were made for.
  If that has since been changed or delivered, today's figure follows, as in "(now 0)". A finished good that
  has since left the sheets is named in lower case.

### The order list's selection and foot
- Confirming a late order moves it down the list to today, and the selection follows it. The next Down or Up goes
  on from its old place, or stays if there's no other order that way.
- The old place goes by the order's day and its part, and not by a row, since confirming can change other
  rows. If what's left of an earlier proposal takes that very place, Down and Up both go to it.
- The keys in `n`'s dialog don't end the old place, even Escape, and nor does an `n` that's refused.
  Every other key does, even one that does nothing else, or Ctrl-L.
- A purchase stays selected as its new day makes proposals come or go above it, also when that day is undone.
  After any other undo, the selection keeps its row.
- The foot gives the selected order's whole part name, wrapped if need be, and how it stands. It names `n`
  while a confirmed purchase is selected.
- If an order with no new day is expected after its due date, the foot adds that day, and any component that it
  waits for longest. On a tie, that's the first in parts.csv. With a new day, it adds the expected day just
  when the new day has passed, even if the due date hasn't.
- If an order has no day on which it's first needed, the foot says "Nothing needs it now" when the outlook gives
  none of it out, and canceling it would change the day or quantity of none of its part's proposals. Otherwise it
  says "The plan still counts on it." Neither flags it. An overdue order says that it's late instead.

### A supplier's new day
- Only a confirmed purchase can have one, which is an order that was confirmed with no components.
- It can be any day from today on, even one before the order's own day, and replaces any other. A day that's
  refused stays in the dialog to be corrected. Spaces alone count as nothing typed.
- The foot gives it as "Promised for". The order is still overdue from its due date, and the list still goes by
  order days and due dates.
- A version of the program from before new days won't open a plan that has one.

### The outlook
- A confirmed order can begin on its own day, even a past one.
- Builds aren't split, so one waits until all of its components are there in full. A component that's there on
  the day that the build can begin isn't waited for.
- A part's stock goes out first, and then its orders, by expected day and then as in the order list.
- Needs queue by day: demand by its Monday, and a build by the day that it can begin before any waiting. Within
  a day, demand goes first, then confirmed builds, then proposed ones, each as in the order list.
- A need is met once it and all those ahead of it are covered. It keeps its place while its build waits for
  something else.
- Demand is late if it's met after its Monday, so demand that stock covers never is. It's ready on the day
  that it's met, which may be before its Monday. A demand cell has `!` if any of its demand is late.
- "Arriving" and "Stock at week's end" count each order on its expected day. Needs stay on their planned
  days, so a shortage shows as a negative figure.
- The outlook lists demand by week, and then as in parts.csv. No key changes the plan there, and the
  arrows, Page Up and Page Down scroll it.
- What to chase is the order that completes the demand, then the order that this one waits for longest, and
  so on. Enter on a row that isn't late just says so.
- A day beyond the calendar is given as "after 9999", and is no reason to refuse a plan.

### Loading the sheets
- Part names match whatever their case. Sheets may use commas, semicolons or tabs, and have other
  columns and blank rows. They're refused whole for broken CSV, a row with too few or too many cells, a
  missing or repeated column that's needed, a bad number, a repeated or unknown part, or leaving out a part that
  demand or a confirmed order uses.
- The order that's named for a circle has a component in it that the sheets don't give it. A plan whose
  confirmed builds alone make a circle is refused with any sheets, until that order is taken out.
- A stock figure in parts.csv replaces the recorded stock only if it has changed since the last load.
  To count the same figure again, use `s`.
- The question isn't asked about a new figure that's the same as the stock, or about sheets that are refused.
- The question lists the parts by name. At the start, one that has gone is in lower case, as in plan.json.
- While the question is open, only `y`, Escape, `q`, Ctrl-C and the keys that scroll it do anything. `y` loads the
  sheets as they were when listed, and forgets the stock of any part that has gone. If that can't be saved, it says
  so and stays open. At the start, Escape ends the program with 0, as `q` does.

### Undo and the files
- Undo has no limit, and goes back as far as the start, or the last load. Entering a figure that's already
  there isn't a step to undo.
- A change that can't be saved is refused. If the disk failed at the very end of the save, the change may
  still turn up at the next start, unless another entry has been accepted since.
- Only one copy of the program can have a folder open. A damaged plan.json stops it, and is left alone.
  That includes one that repeats an order's number, names a part other than in lower case, or gives a build a new day.
- `e` writes orders.csv and then outlook.csv. If it can't write one, it names that file and stops.
