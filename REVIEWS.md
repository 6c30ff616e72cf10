# Reviews

## 7 Jan 2027, at 37f3d22

Each example begins with a fresh copy of the example workshop and `--today 2027-01-06`. "The ticket's plan"
is 6, 10 and 12 City bike for the weeks of 18 Jan, 25 Jan and 1 Feb, with the 1000 Spoke confirmed as order 1.

### Bug: after a new day, the foot says "Nothing needs it now" of a purchase that's needed

1. Enter 28 City bike for the week of 1 Mar, and confirm the 1000 Spoke, which are due on 22 Feb.
2. Clear that demand, and enter 28 for the week of 1 Feb. Another 1000 Spoke are proposed, LATE, and can't
   come before 27 Jan. The outlook has `2027-02-01,28,City bike,2,2027-02-03,2`.
3. Give the confirmed spokes the day 2027-01-20. The outlook now has `2027-02-01,28,City bike,28,2027-02-01,0`.

**Right answer:** the foot says that the confirmed spokes are first needed on 25 Jan. The wheels take 1440
that day, 900 are in stock, and no other order can be there by then. NOTES.md keeps the words below for an
order "that nothing needs any more".

**What it did:** the foot says "Nothing needs it now. It stays until you cancel it.", above "Promised for
20 Jan 2027." Cancel it on that advice, and 26 of the 28 bicycles are two days late again. So the planner
is steered to drop the order that's in time, and to place the one that isn't.

**A later day can do it too.** In the ticket's plan, enter 20 City bike for the week of 1 Mar, confirm the
1000 Spoke that are due on 22 Feb, and clear that demand. Give order 1 the day 2027-03-15. It loses its LATE
flag and says "Nothing needs it now", yet canceling it at once brings a LATE proposal for the same 1000 Spoke.

### For the owner to decide

These follow README.md or NOTES.md, but could hurt. The worst come first.

1. **Receiving a late part makes the outlook too early.** In the ticket's plan, give the spokes 2027-02-03,
   and confirm every order. Start on 3 Feb, and receive all but the spokes, the 30 Wheel and the 12 City bike.
   The bicycles are ready on 10 Feb. Receive the spokes, on the very day promised, and that becomes 6 Feb: the
   wheels, which take four days, are now expected today. A customer would be told a day that can't be met.
2. **A much later day holds up demand that a fresh order could meet.** In the ticket's plan, give the spokes
   2027-06-01, and then enter 5 City bike for the week of 1 Mar. They're 99 days late, and no spokes are
   proposed, though spokes take 21 days. The ticket says that nothing more is proposed, "since ordering again
   wouldn't bring it sooner". Here it would. Should the program at least say so?
3. **What to chase can name an order that hasn't been placed.** In the ticket's plan, enter 20 City bike for
   the week of 1 Mar, and give order 1 the day 2027-03-15. The chain for 1 Feb ends at "1000 Spoke, expected
   22 Feb 2027", and doesn't say that this is a proposal. Its foot says "Place it in 26 days.", though placing
   it today would make those bicycles 2 days late and not 28. The delayed order isn't in that chain.
4. **An earlier day leaves a needless proposal.** After step 3 of the bug, the second 1000 Spoke are still
   proposed and LATE. Their trace says "460 to spare", but the table ends with 1460 in stock. That keeps
   rule 13 at the cost of rule 3.
5. **Undo's memory grows faster with each order that's confirmed.** In the year's plan of test/large.py,
   confirming 1,000 orders in mid-March took the program from 70 MB to 750 MB, and the last hundred took 95 MB.
   That plan has about 800 orders a day. Should undo have a limit?
6. **A sheet that's cut short can load without a warning.** With assemblies.csv ending at `Wheel,Spoke,3`, or
   with just its headings, `l` says "Loaded 12 parts from the sheets." Should a load say what has changed?
7. **A plan.json that's put back while the program is open is overwritten.** Copy a backup over it and press
   `l`, and the backup's demand and orders are gone from the file, with no warning. README.md does call that
   file the program's.

The open question in NOTES.md behaves as it says: given 2027-01-25, the ticket's spokes have `no` under `late`
in orders.csv, next to a due date that's after they're needed. They're flagged again on 26 Jan.

### Also tried, with nothing wrong

All of this was in the built program, at 80 by 24.

- New days: past, impossible, misspelled and pasted dates, 9999-12-31, other keys in the dialog, two days in
  one burst and then undo, a load, and restarts before, on and after the day. Case 6 of the ticket.
- Quantities such as `1e3`, `0x10` and the largest 64-bit number. Part names with formulas, quotes, line breaks,
  escape codes, Greek, Turkish, Japanese and 300 letters, through confirming, export and a restart.
- An empty, cut or `null` plan.json, and a second copy, also through a link to the folder. Each is refused.
  So is a plan.json that links outside the folder, though the message is meant for a programmer.
- The question about stock, declining it and then undoing, and stock that has come back to the sheet's figure.
- 1,000 parts and 308,373 orders: the start, a trace, the export and each confirmation took under a second.

## 7 Jan 2027, a second look, at fcc2355

The code is the same as above, so that review's bug and seven points are still open. The examples begin in the
same way, at 80 by 24.

### Bug: after a long part name, the line below the table gives wrong figures

Replace `Spoke` in both sheets with one of these names, start, and press Down seven times.

| Name | Characters | How the line ends |
|-|-|-|
| `Spoke DT Swiss Competition 2.0 x 260 mm black` | 45 | `900 in stock, batches of 500, 2` |
| `Spoke DT Swiss Competition 2.0/1.8 x 260 mm black` | 49 | `900 in stock, batches of 50` |
| `Spoke DT Swiss Competition double butted 2.0/1.8 x 260 mm black J-bend SP1` | 74 | `SP1: 90` |

**Right answer:** 900 in stock, batches of 500 and 21 days to deliver, as a wider terminal shows, or at least a
sign that something is missing. README.md asks for 80 columns, sets no limit on names, and tells the planner to
copy the stock from this line when renaming a part.

**What it did:** it cut the line in the middle of a number, with no `…`, so it reads as batches of 50, or a stock
of 90. With 77 characters there's no figure at all. The orders and the exports don't depend on this line.

### For the owner to decide

None of these is clearly against README.md or NOTES.md, but each could hurt. The worst come first.

1. **Confirming down the list skips the late orders.** Enter 100 City bike for the week of 11 Jan, and press Tab.
   The first eight orders are late. Press `c`, Down and `c`. The selection follows the steel tube down to today,
   so the second `c` confirms the build of 98 City bike, and not the spokes that were next. Seven late orders
   are passed over. Should the selection stay at the top?
2. **Clearing a cell can put the cursor on another bicycle's demand.** Enter 6 City bike and 4 Cargo bike for the
   week of 15 Feb. Add a `City bike with basket` that's made from a City bike, and load. On the 6, press Delete,
   and then type 8 and Enter to correct it. The City bike's row has gone, so the 8 replaces the 4 Cargo bike,
   with no message.
3. **A shorter delivery time asks for the same order again.** In the ticket's plan, change the spokes' 21 days to
   20, and load. Another 1000 Spoke are proposed, LATE, to gain one day. The order that's been placed loses its
   flag, and says "Nothing needs it now". Is any gain, however small, worth a second order?
4. **A count during a build takes the components twice.** Enter 6 and 10 City bike for the weeks of 18 and 25 Jan,
   and confirm the 10 Wheel. On 19 Jan, count the 540 spokes that are left on the shelf, and then receive the
   wheels. The stock is 180. Only NOTES.md says that a count has to include what a build has taken. The dialog
   and README.md don't.
5. **Renaming a part loses its orders' dates.** Open the ticket's plan on 20 Jan, and rename Spoke by README.md's
   steps. The order that was placed on 6 Jan and due on 27 Jan comes back as placed on 20 Jan and due on 10 Feb,
   and the last bicycles are a week later. `n` mends the outlook, but the due date to hold the supplier to is gone.
6. **The rest of a part delivery is ordered again.** Open the ticket's plan on 27 Jan, when only 500 spokes come.
   Receive the order and count 1400, as NOTES.md says. The 500 that the supplier still owes are proposed, LATE.
7. **Stock that's back at the sheet's figure is replaced unasked.** Enter 1 Cargo bike for the week of 11 Jan, and
   confirm and receive its build. Put that 1 in parts.csv without loading, deliver the bicycle, and restart.
   There's a Cargo bike in stock again, with no question. NOTES.md leaves this case out of rule 8.
8. **Replacing the folder lets two copies open it.** With the program open, move the folder away, and put a copy
   in its place, as in restoring a backup. A second program now starts there. An order that it confirms is gone
   from plan.json at the first one's next entry. This is close to point 7 of the review above.

### Also tried, with nothing wrong

All but the last of these were in the built program.

- Forty random workshops, followed day by day with a restart each day, confirming each day's orders in a random
  sequence and receiving them when due. The totals ordered matched the first day's list, and the stock matched a
  separate tally. A plan that began with nothing late never had a late order or late demand.
- Midnight by the real clock, with a new day half entered, and an unknown time zone.
- Saves that fail because of a limit on file size, a folder that has gone or a dangling link, and an outlook.csv
  that's a folder. Each says so. After the limit, a restart had just the orders that had been accepted.
- Sheets with bare inch marks, CR line ends, repeated headings or `1.000`, and a parts.csv that links outside the
  folder. Each is refused. Names such as `007`, `1E5` and `3/4` are exported with a `'`, which keeps them as text.
- Command keys in the stock dialog, wide letters in a cell, 16-digit orders, and one trace after scrolling another.
- A chain of 20,000 assemblies, one assembly of 30,000 parts, and 1,000 goods that share a part for 104 weeks.
  Each start, entry, trace, confirmation and export that was timed took under a second.
- Every character up to U+1FFFF, alone and with eight kinds of accent, gives a key that plan.json would accept.
