# Reviews

## 7 Jan 2027, at 37f3d22

Each example begins with a fresh copy of the example workshop and `--today 2027-01-06`. "The ticket's plan"
is 6, 10 and 12 City bike for the weeks of 18 Jan, 25 Jan and 1 Feb, with the 1000 Spoke confirmed as order 1.

### Bug: after a new day, the foot says "Nothing needs it now" of a purchase that's needed

1. Enter 28 City bike for the week of 1 Mar, and confirm the 1000 Spoke, which are due on 22 Feb.
2. Clear that demand, and enter 28 for the week of 1 Feb. Another 1000 Spoke are proposed, LATE, and can't
   come before 27 Jan. The outlook has `2027-02-01,28,City bike,2,2027-02-03,2`.
3. Give the confirmed spokes the day 2027-01-20. The outlook now has `2027-02-01,28,City bike,28,2027-02-01,0`.

**Right answer:** the foot says that the confirmed spokes are first needed on 25 Jan. The wheels take 1440
that day, 900 are in stock, and no other order can be there by then. NOTES.md keeps the words below for an
order "that nothing needs any more".

**What it did:** the foot says "Nothing needs it now. It stays until you cancel it.", above "Promised for
20 Jan 2027." Cancel it on that advice, and 26 of the 28 bicycles are two days late again. So the planner
is steered to drop the order that's in time, and to place the one that isn't.

**A later day can do it too.** In the ticket's plan, enter 20 City bike for the week of 1 Mar, confirm the
1000 Spoke that are due on 22 Feb, and clear that demand. Give order 1 the day 2027-03-15. It loses its LATE
flag and says "Nothing needs it now", yet canceling it at once brings a LATE proposal for the same 1000 Spoke.

### For the owner to decide

These follow README.md or NOTES.md, but could hurt. The worst come first.

1. **Receiving a late part makes the outlook too early.** In the ticket's plan, give the spokes 2027-02-03,
   and confirm every order. Start on 3 Feb, and receive all but the spokes, the 30 Wheel and the 12 City bike.
   The bicycles are ready on 10 Feb. Receive the spokes, on the very day promised, and that becomes 6 Feb: the
   wheels, which take four days, are now expected today. A customer would be told a day that can't be met.
2. **A much later day holds up demand that a fresh order could meet.** In the ticket's plan, give the spokes
   2027-06-01, and then enter 5 City bike for the week of 1 Mar. They're 99 days late, and no spokes are
   proposed, though spokes take 21 days. The ticket says that nothing more is proposed, "since ordering again
   wouldn't bring it sooner". Here it would. Should the program at least say so?
3. **What to chase can name an order that hasn't been placed.** In the ticket's plan, enter 20 City bike for
   the week of 1 Mar, and give order 1 the day 2027-03-15. The chain for 1 Feb ends at "1000 Spoke, expected
   22 Feb 2027", and doesn't say that this is a proposal. Its foot says "Place it in 26 days.", though placing
   it today would make those bicycles 2 days late and not 28. The delayed order isn't in that chain.
4. **An earlier day leaves a needless proposal.** After step 3 of the bug, the second 1000 Spoke are still
   proposed and LATE. Their trace says "460 to spare", but the table ends with 1460 in stock. That keeps
   rule 13 at the cost of rule 3.
5. **Undo's memory grows faster with each order that's confirmed.** In the year's plan of test/large.py,
   confirming 1,000 orders in mid-March took the program from 70 MB to 750 MB, and the last hundred took 95 MB.
   That plan has about 800 orders a day. Should undo have a limit?
6. **A sheet that's cut short can load without a warning.** With assemblies.csv ending at `Wheel,Spoke,3`, or
   with just its headings, `l` says "Loaded 12 parts from the sheets." Should a load say what has changed?
7. **A plan.json that's put back while the program is open is overwritten.** Copy a backup over it and press
   `l`, and the backup's demand and orders are gone from the file, with no warning. README.md does call that
   file the program's.

The open question in NOTES.md behaves as it says: given 2027-01-25, the ticket's spokes have `no` under `late`
in orders.csv, next to a due date that's after they're needed. They're flagged again on 26 Jan.

### Also tried, with nothing wrong

All of this was in the built program, at 80 by 24.

- New days: past, impossible, misspelled and pasted dates, 9999-12-31, other keys in the dialog, two days in
  one burst and then undo, a load, and restarts before, on and after the day. Case 6 of the ticket.
- Quantities such as `1e3`, `0x10` and the largest 64-bit number. Part names with formulas, quotes, line breaks,
  escape codes, Greek, Turkish, Japanese and 300 letters, through confirming, export and a restart.
- An empty, cut or `null` plan.json, and a second copy, also through a link to the folder. Each is refused.
  So is a plan.json that links outside the folder, though the message is meant for a programmer.
- The question about stock, declining it and then undoing, and stock that has come back to the sheet's figure.
- 1,000 parts and 308,373 orders: the start, a trace, the export and each confirmation took under a second.
