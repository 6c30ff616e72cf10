# Notes

## Open questions
- **Where do Down and Up go if a proposal takes a confirmed order's old place?** Confirm the second of a part's
  two late proposals, and what's left of the first moves to that very place, which is neither before nor after
  it. Both keys go to that proposal, so that neither skips a late order.

## Rules that must always hold
1. If I place the proposed orders on time, I don't run out of any part, unless one of its orders is
   flagged as late.
2. All the needs for a part are combined before its stock is subtracted, so stock is never counted twice.
3. A proposed order is a whole number of batches, and never a batch more than I need.
4. A confirmed order stays exactly as it is until I receive it, cancel it or undo it, apart from a new day
   that I give it.
5. An order that had to be placed before today is flagged as late, and isn't hidden.
6. Every proposed order can be traced back to the finished goods that caused it.
7. A change that the screen has accepted is still there after a crash.
8. Starting or loading never replaces or drops stock that I've counted, received or used, unless it has
   shown me the figures and I've agreed.
9. Declining changes nothing, and accepting changes no demand and no confirmed order.
10. The outlook never promises anything twice: if orders come as expected, every build can begin, and all
    demand can be delivered, on the days that it gives.
11. If no order is flagged late, no demand is late.
12. Builds never wait for each other in a circle.
13. Entering a new day changes no confirmed order's quantity, order day or due date, and no stock or demand.
    No more of any part is proposed with new days than without them.
14. New days make no difference to a plan that has none, and a plan that was saved before they existed opens.
15. If the foot says that nothing needs a purchase, canceling it changes no proposal and no row of the outlook.
16. At 80 columns, no figure is shown cut short as if it were whole.

## Other rules
- Demand is due on the Monday of its week, so an order for the current week is late from Tuesday on.
- Days are calendar days, so an order can fall on a weekend.
- Needs are netted by the day, so a part can have several orders in a week. An assembly's components
  are needed on the day that its build starts.
- Confirming an order means that it's placed. One that's confirmed ahead of its day gives no reminder,
  and isn't flagged when that day passes.
- Confirming a late order dates it from today, since it can't be placed earlier. Any other keeps its dates.
- A confirmed order is flagged if it arrives after it's needed, or is past its due date and not yet
  received. It still counts as coming.
- For the foot's "Nothing needs it now", a proposal has changed if its day or its quantity has, and not if it
  only has less to spare. An overdue order says that it's late instead, whether or not anything needs it.
- A confirmed order that arrives after it's needed is never moved. If an order placed today would arrive
  sooner, one is proposed. If not, nothing is ordered twice.
- A late part flags only its own order, and not those of the assemblies that wait for it.
- A confirmed order keeps its components and its causes as they were when it was confirmed.
- An order's causes are the finished goods behind all the needs on the day that it's due. Earlier ones
  that used up the stock, and later ones that get what's left of the batch, aren't listed.
- A trace names each week's demand once, by the largest figure that the orders behind it were made for.
  If that has since been changed or delivered, today's figure follows, as in "(now 0)". A finished good that
  has since left the sheets is named in lower case.
- Demand stays, even in a past week, until it's delivered or cleared. The Earlier column adds up every
  week to the left of those in view.
- "Arriving" and "Stock at week's end" count each order on its expected day. Needs stay on their planned
  days, so a shortage shows as a negative figure.
- A build or a delivery is refused if the stock is too low.
- There are no part deliveries, and no fractions of a unit. Receive the whole order and correct the
  stock, and count tube or cable in a small unit.
- A stock figure in parts.csv replaces the recorded stock only if it has changed since the last load.
  To count the same figure again, use `s`.
- A part is at risk when its stock differs from the sheet's figure at the last load, and the new sheet
  either leaves it out, or changes its figure to something other than that stock. A start or a load asks
  just when some part is at risk. Sheets that are refused are refused before any question.
- Stock that has come back to the sheet's figure isn't at risk, and rule 8 doesn't cover it.
- The question lists the parts by name. At the start, one that has gone is in lower case, as in plan.json.
- While the question is open, only `y`, Escape, `q`, Ctrl-C and the keys that scroll it do anything. If
  accepting can't be saved, it says so and stays open. Declining at the start exits with 0, as `q` does.
- Part names match whatever their case. Sheets may use commas, semicolons or tabs, and have other
  columns and blank rows. They're refused whole for broken CSV, a row with too few or too many cells, a
  missing or repeated column that's needed, a bad number, a repeated or unknown part, an assembly that
  contains itself, or leaving out a part that demand or a confirmed order uses.
- Sheets are also refused, at the start as well, if a part would contain itself once confirmed builds' saved
  components are counted. The order that's named has a component in the circle that the sheets don't give it.
  A plan whose confirmed builds alone make a circle is refused with any sheets, until that order is taken out.
- The order list's foot gives the selected order's whole part name, wrapped if need be, and how it stands.
  If an order with no new day is expected after its due date, it adds that day, and any component that it waits
  for longest. On a tie, that's the first in parts.csv.
- An order's old place in the list goes by its order day and its part, and not by a row, since confirming can
  change other rows.
- The keys in `n`'s dialog don't end the old place, even Escape, and nor does an `n` that's refused.
  Every other key does, even one that does nothing else, or Ctrl-L.
- On the line below the table, a long name is shortened with `…` so that the stock, batch and days are whole. If
  even those don't fit, the line ends in `…`. A figure that's typed past its cell's width begins with `…`.
- Text that's pasted into the table is ignored.
- Undo has no limit, and goes back as far as the start, or the last load. Entering a figure that's already
  there isn't a step to undo. An order's number is never used again.
- A change that can't be saved is refused. If the disk failed at the very end of the save, the change may
  still turn up at the next start, unless another entry has been accepted since.
- Only one copy of the program can have a folder open. A damaged plan.json stops it, and is left alone.
  That includes one that names a part other than in lower case.

### A supplier's new day
- Only a confirmed purchase can have one, which is an order that was confirmed with no components. A plan.json
  that gives one to a build is damaged.
- It's typed as 2027-02-03, and can be any day from today on, even one before the order's own day. A day that's
  refused stays in the dialog to be corrected. Spaces alone count as nothing typed.
- The purchase arrives on its new day, or today once that has passed. That goes for the outlook, for its flag,
  and for which of a part's confirmed orders is needed first. It's still overdue from its due date.
- The flag follows the new day both ways, so an earlier day that's in time clears it, unless the order is overdue.
- The list still goes by order days and due dates. The purchase stays selected as proposals come or go above it,
  also when its new day is undone.
- The foot names `n` while a confirmed purchase is selected. It gives the new day, and adds the expected day
  just when the new day has passed, even if the due date hasn't.

### The outlook
- A proposed order can begin on its day, or today if that's later. A confirmed one can begin on its own day,
  even a past one. A build also waits until all of its components are there in full, and a confirmed build
  uses those that it saved. One that's there on the day that the build can begin isn't waited for.
- From its beginning, an order takes as many days as lie between its two dates, unless it has a new day. It's
  never expected before today.
- A part's stock goes out first, and then its orders, by expected day and then as in the order list. Stock
  counts as having always been there.
- Needs queue by day: demand by its Monday, and a build by the day that it can begin before any waiting. Within
  a day, demand goes first, then confirmed builds, then proposed ones, each as in the order list.
- A need is met once it and all those ahead of it are covered. It keeps its place while its build waits for
  something else.
- Demand is late if it's met after its Monday, so demand that stock covers never is. It's ready on the day
  that it's met, which may be before its Monday. A demand cell has `!` if any of its demand is late.
- The outlook lists all demand by week, and then as in parts.csv. No key changes the plan there, and `e` works.
- What to chase is the order that completes the demand, then the order that this one waits for longest, and
  so on. Enter on a row that isn't late just says so.
- A day beyond the calendar is given as "after 9999", and is no reason to refuse a plan.
- `e` writes orders.csv and then outlook.csv. If it can't write one, it names that file and stops.
