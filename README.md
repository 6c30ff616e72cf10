# Weekly parts order plan

This program tells a workshop which parts to order and when, so that it can build what it has planned. You type
in each week's demand for finished goods, and it works out dated orders for their parts, allowing for stock,
batch sizes and delivery times. It runs in a terminal, and needs 80 columns.

## A week's work

**1. Write the sheets.** A workshop is a folder with two CSV files in UTF-8, and example/ has a bicycle workshop's.
parts.csv lists every bicycle, assembly and part, with the days that it takes to deliver or build, as in:

    part,stock,batch,lead_days
    City bike,2,1,3
    Spoke,900,500,21

assemblies.csv says what goes into one of each assembly, as in:

    assembly,part,quantity
    City bike,Wheel,2
    Wheel,Spoke,36

Anything that no assembly uses is a finished good. Build the program, and start it on a copy of the example.
For real work, leave out `--today`.

    stet build -o tmp/partsplan
    cp -r example tmp/workshop
    tmp/partsplan tmp/workshop --today 2027-01-08

**2. Enter demand.** Press →, type 6 and press Enter. Then press → twice, type 22 and press Enter. That asks for
city bikes by the Mondays of 11 January and 1 February. Orders appear below, and `!` marks whatever is late.

**3. Trace an order.** Press Tab for the order list, where the spokes come first. Press Enter to see why:

    Why buy 1000 Spoke on 4 Jan 2027, due 25 Jan 2027?

    Caused by
      22 City bike for the week of 1 Feb 2027

    How many
      1440 needed on 25 Jan 2027, less 900 available, leaves 540 short
      That takes 2 batches of 500, with 460 to spare

    Needed for
      1440 Spoke to build 40 Wheel on 25 Jan 2027
      └ 44 Wheel to build 22 City bike on 29 Jan 2027
        └ 22 City bike for the week of 1 Feb 2027

**4. Confirm orders** as you place them, or begin to build them. Press Escape, and then `c` for the spokes. Press ↓
and `c` for today's build. A confirmed order never changes by itself, and a late one is dated from today:

    8 Jan 2027 build    4 City bike 11 Jan 2027 confirmed 2
    8 Jan 2027 buy   1000 Spoke     29 Jan 2027 confirmed 1 LATE

Press `q` to quit. Every change has already been saved, in the folder's plan.json.

**5. Receive orders** as they come. Start again on Monday, when the four bicycles are built:

    tmp/partsplan tmp/workshop --today 2027-01-11

Press Tab and `r`, which adds them to the stock and takes out their components.

**6. Deliver.** Press Tab to go back to this week's demand, and then `d`, which clears it:

    Delivered 6 City bike from stock.

**7. Export.** Press `e` to write orders.csv and outlook.csv in the folder, in place of any earlier ones. The
*outlook* says when demand will be ready if you place each order on its day, or today if that has passed. Here
the late spokes hold up the other bicycles:

    week,quantity,part,on_time,ready,days_late
    2027-02-01,22,City bike,0,2027-02-05,4

## Keys

| Where | Key | What it does |
|-|-|-|
| The table | arrows, Page Up, Page Down | Move. Home goes back to this week |
| | digits, then Enter or an arrow | Set the week's demand. Escape abandons it, and Delete or Backspace clears a cell |
| | Enter, in a row of orders | Trace the first order in that cell |
| | `d`, `s` | Deliver the week's demand, or enter a stock count |
| The order list | Enter, `c`, `r`, `x` | Trace, confirm, receive or cancel the order |
| | `n` | Enter the day that a supplier now promises for a confirmed purchase, as in `2027-02-03`. Enter with nothing typed takes it away |
| Both | Tab, `o`, `u`, `l`, `e`, `q` | Switch screens, open the outlook, undo, load the sheets again, export, quit |
| The outlook | Enter, Escape, `e`, `q` | Show what to chase for late demand, go back, export, quit |

## Limits, and what to do about them

- **Receiving a late part can make the outlook too early,** since stock counts as having always been there.
  Confirm a build on the day that it really begins, or cancel it and confirm it again then.
- **However far a purchase slips, nothing more is proposed.** To buy elsewhere, cancel it and confirm the new
  proposal.
- **An overdue purchase is taken to come today.** Give it a new day with `n`.
- **What to chase may name an order that's only proposed.** The order list says which it is.
- **An open program overwrites a plan.json that's put back.** Quit before restoring one, or replacing the folder.
- **Components stay in stock until you receive their build.** So in a count, with `s` or in parts.csv, include any
  that a build has taken off the shelf.
- **The program never updates parts.csv.** If you change a part's figure there or leave the part out, starting or
  loading first lists any stock that you'd lose. Press `y` to load the sheets, or press Escape and put today's
  stock in the sheet.
- **A renamed part is taken for a new one.** Note its stock, receive or cancel the orders for it or for builds that
  take it, and clear its demand. Rename it in both sheets, put that stock in its row, and press `l`, and `y` if
  asked. Then enter again what you canceled or cleared.
- **Sheets are refused if a part would contain itself,** counting the components of confirmed builds. Receive or
  cancel the order that's named, and load again. If the start is refused, put the sheet back until you have.

NOTES.md has the detailed rules.

## What's proved

These rules are proved of every plan that the program accepts, and `stet prove --list-claims` gives the full list.
An order's *day of arrival* is its due date. If it has a new day, it's that day instead, or today once that has passed.

**Orders**

- The plan and its outlook always follow from the loaded sheets, your entries and the date.
- A part is planned from its stock, counted once, and from all of its needs: its own demand, and what each build
  takes on the day that it starts.
- If every order comes on its day of arrival, no part runs out, unless one of its orders is flagged as late.
- A proposal is a whole number of batches, and leaves less than a batch over on its due date. It's dated its lead
  time before it's needed, and is flagged exactly when that's before today.
- A confirmed order is flagged exactly when it's overdue, or its day of arrival is after it's first needed.
- The order list has every proposal and every confirmed order, as it was saved, once each and earliest first.
- Following a proposal's needs back ends at demand that you entered, or at a confirmed order.

**The outlook**

- It lists all demand, and gives out no more of a part by any day than its stock and the orders expected by then.
- No order begins before its day, nor a proposed one before today. It takes as many days as lie between its two
  dates, and is never expected before today. A purchase with a new day is expected on its day of arrival.
- If no order is flagged, every order is expected on its day of arrival, and no demand is late.

**Your entries**

- Confirming adds one order, with the proposal's part, quantity and components. Receiving or canceling removes
  just that order, and a new day changes nothing else that you've entered. Entering demand or stock and
  delivering change no confirmed order.
- Receiving and delivering move the stock by exactly their quantities, and are refused if it's too low.
- Undo brings back the stock, demand and confirmed orders from before the last change, and never frees an
  order's number.
- A change, an undo or a load is saved before it's shown. If that fails, the plan on the screen stays as it was.
- Starting, loading and a change of date keep your demand and confirmed orders. You don't lose stock that differs
  from the sheet's last figure unless you accept a question that lists it. Asking and declining save nothing.

The proofs rely on two things that are checked each time, and would stop the program if they failed: that parts are
planned from the top down, and that the outlook takes them from the bottom up. A change is refused if a quantity
is too large for 64 bits, or an order falls outside the years 0 to 9999.

## What's only tested

The tests compare the program with a plain model, in random workshops. These things are tested and not proved:

- that a sound plan is accepted, and that the program doesn't stop with an internal error
- reading the sheets and plan.json, refusing a circle, and that a saved plan outlasts crashes and power cuts
- the screens and the exports, which step each key takes, and where the selection goes
- that a trace shows the right causes
- who gets a scarce part first, how late demand will be, and what to chase
- that new days never add to what's proposed
- that you can safely cancel a purchase of which the order list says "Nothing needs it now".

To check it all, run `stet prove --thorough` and then `stet test --thorough --scripts`. One script plans a year for
1,000 parts, which has 300,000 orders. A change to that plan takes about 0.2 s, and undo keeps 0.2 to 1 MB for each.
