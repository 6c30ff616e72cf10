# Notes

## Open questions
- **Is stock at risk if it has come back to the sheet's figure?** With 900 in the sheet, count 900, or
  receive 500 and use 500. It doesn't differ from the figure at the last load, so by the owner's definition
  it isn't at risk, and a new figure replaces it with no question. Rule 8 is read that way. The
  alternative is to ask about any part that has been counted, received or used since its figure was loaded.

## Rules that must always hold
1. If I place the proposed orders on time, I don't run out of any part, unless one of its orders is
   flagged as late.
2. All the needs for a part are combined before its stock is subtracted, so stock is never counted twice.
3. A proposed order is a whole number of batches, and never a batch more than I need.
4. A confirmed order stays exactly as it is until I receive it, cancel it or undo it.
5. An order that had to be placed before today is flagged as late, and isn't hidden.
6. Every proposed order can be traced back to the finished goods that caused it.
7. A change that the screen has accepted is still there after a crash.
8. Starting or loading never replaces or drops stock that I've counted, received or used, unless it has
   shown me the figures and I've agreed.
9. Declining changes nothing, and accepting changes no demand and no confirmed order.

## Other rules
- Demand is due on the Monday of its week, so an order for the current week is late from Tuesday on.
- Days are calendar days, so an order can fall on a weekend.
- Needs are netted by the day, so a part can have several orders in a week. An assembly's components
  are needed on the day that its build starts.
- Confirming an order means that it's placed. One that's confirmed ahead of its day gives no reminder,
  and isn't flagged when that day passes.
- Confirming a late order dates it from today, since it can't be placed earlier. Any other keeps its dates.
- A confirmed order is flagged if it arrives after it's needed, or is past its due date and not yet
  received. It still counts as coming. One that nothing needs any more says so, and stays.
- A confirmed order that arrives after it's needed is never moved. If an order placed today would arrive
  sooner, one is proposed. If not, nothing is ordered twice.
- A late part flags only its own order, and not those of the assemblies that wait for it.
- A confirmed order keeps its components and its causes as they were when it was confirmed.
- An order's causes are the finished goods behind all the needs on the day that it's due. Earlier ones
  that used up the stock, and later ones that get what's left of the batch, aren't listed.
- A trace names each week's demand once, by the largest figure that the orders behind it were made for.
  If that has since been changed or delivered, today's figure follows, as in "(now 0)".
- Demand stays, even in a past week, until it's delivered or cleared. The Earlier column adds up every
  week to the left of those in view.
- "Stock at week's end" takes every order to arrive on its due date, including late proposals.
- Components leave the stock when their build is received, so a count during a build has to include them.
- A build or a delivery is refused if the stock is too low.
- There are no part deliveries, and no fractions of a unit. Receive the whole order and correct the
  stock, and count tube or cable in a small unit.
- A stock figure in parts.csv replaces the recorded stock only if it has changed since the last load.
  To count the same figure again, use `s`.
- A part is at risk when its stock differs from the sheet's figure at the last load, and the new sheet
  either leaves it out, or changes its figure to something other than that stock. A start or a load asks
  just when some part is at risk. Sheets that are refused are refused before any question.
- The question lists the parts by name. At the start, one that has gone is in lower case, as in plan.json.
- While the question is open, only `y`, Escape, `q`, Ctrl-C and the keys that scroll it do anything. If
  accepting can't be saved, it says so and stays open. Declining at the start exits with 0, as `q` does.
- Part names match whatever their case. Sheets may use commas, semicolons or tabs, and have other
  columns and blank rows. They're refused whole for broken CSV, a row with too few or too many cells, a
  missing or repeated column that's needed, a bad number, a repeated or unknown part, an assembly that
  contains itself, or leaving out a part that demand or a confirmed order uses.
- The order list's foot gives the selected order's whole part name, wrapped if need be, and how it stands.
- Text that's pasted into the table is ignored.
- Undo has no limit, and goes back as far as the start, or the last load. Entering a figure that's already
  there isn't a step to undo. An order's number is never used again.
- A change that can't be saved is refused. If the disk failed at the very end of the save, the change may
  still turn up at the next start, unless another entry has been accepted since.
- Only one copy of the program can have a folder open. A damaged plan.json stops it, and is left alone.
  That includes one that names a part other than in lower case.
