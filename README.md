# Weekly parts order plan

A full-screen terminal program that turns weekly demand for finished goods into dated orders for
their parts, allowing for stock, batch sizes and delivery times. It wants 80 columns.

    stet build -o tmp/partsplan
    cp -r example tmp/workshop
    tmp/partsplan tmp/workshop --today 2027-01-06

Leave out `--today` to use the real date. To try it, press → twice, type 6, 10 and 12 with Enter
after each, and the spokes turn late. Then press Tab for the order list, and Enter to see why:

    Why buy 1000 Spoke on 4 Jan 2027, due 25 Jan 2027?

    Caused by
      12 City bike for the week of 1 Feb 2027

    How many
      1080 needed on 25 Jan 2027, less 540 available, leaves 540 short
      That takes 2 batches of 500, with 460 to spare

    Needed for
      1080 Spoke to build 30 Wheel on 25 Jan 2027
      └ 24 Wheel to build 12 City bike on 29 Jan 2027
        └ 12 City bike for the week of 1 Feb 2027

## The folder

| File | What it has |
|-|-|
| parts.csv | Yours. Every bicycle, assembly and part, in the columns `part`, `stock`, `batch` and `lead_days`, which is the time to deliver or build it |
| assemblies.csv | Yours. What goes into one of each assembly, in the columns `assembly`, `part` and `quantity` |
| plan.json | The program's. Demand, confirmed orders and current stock, saved at every change |
| orders.csv | The exported order list, replaced at every export |

The sheets are UTF-8, and are read at the start and when you press `l`. A finished good is anything
that no assembly uses. Its demand is due on the Monday of its week.

## Keys

| Where | Key | What it does |
|-|-|-|
| Plan | arrows, Page Up, Page Down | Move. Home goes back to this week |
| | digits, then Enter or an arrow | Set the week's demand. Escape abandons it, and Delete clears a cell |
| | Enter, in a row of orders | Trace the first order in that cell |
| | `d` | The week's demand was delivered: clear it, and take it from stock |
| | `s` | Enter a stock count for this part |
| Orders | Enter | Trace the order back to the finished goods |
| | `c` | Confirm a proposed order |
| | `r` | A confirmed order was received or built: add it to stock, and use up its components |
| | `x` | Cancel a confirmed order |
| Both | Tab, `u`, `l`, `e`, `q` | Switch screens, undo, load the sheets, export, quit |

## What's proved

- Given a part's stock, needs and arrivals, the proposed orders keep it from running out on any day.
  Each is a whole number of batches, with less than a batch left over, and all of a day's needs share
  one order.
- A proposed order is dated its lead time before it's needed, and is flagged exactly when that's
  before today.
- Entering demand or stock, delivering and taking new counts from the sheet leave the confirmed orders
  as they were. Confirming adds one, and receiving or canceling removes just that one. No two have
  the same number.
- The step that puts a change on the screen succeeds only if saving it did, and otherwise leaves the
  plan as it was.

## What's only tested

- Gathering each part's needs through the assemblies, which needs a confirmed order counts toward,
  putting the order list together, and the traces. These are compared with a plain model on random workshops.
- The flags on confirmed orders, the stock arithmetic, undo, reading the sheets, the export and the
  screens, including that each key makes the change that it should.
- Saving, under simulated crashes, power cuts and disk failures.

Quantities too large for 64 bits and dates outside the years 0 to 9999 are checked for at run time,
and the change is refused. A year's plan for 1,000 parts, which has 300,000 orders, takes about 0.1 s
for each change.
