# Notes

## Open questions
- **On which day of its week is demand due?** The spec doesn't say. It's the Monday, which is the
  earliest reading, so nothing runs out. An order for the current week is therefore late from Tuesday on.
- **Are delivery times working days?** They're taken as calendar days, so an order can fall on a weekend.
- **What if a confirmed order arrives after it's needed?** It's never moved. If an order placed today
  would arrive sooner, one is proposed. If not, the confirmed order is flagged and nothing is ordered twice.

## Rules that must always hold
1. If I place the proposed orders on time, I don't run out of any part.
2. All the needs for a part are combined before its stock is subtracted, so stock is never counted twice.
3. A proposed order is a whole number of batches, and never a batch more than I need.
4. A confirmed order stays exactly as it is until I receive it, cancel it or undo it.
5. An order that had to be placed before today is flagged as late, and is never dropped.
6. Every proposed order can be traced back to the finished goods that caused it.
7. A change that the screen has accepted is still there after a crash.
