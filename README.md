# Weekly parts order plan

A full-screen terminal program that turns weekly demand for finished goods into dated orders for
their parts, allowing for stock, batch sizes and delivery times. It wants 80 columns.

    stet build -o tmp/partsplan
    cp -r example tmp/workshop
    tmp/partsplan tmp/workshop --today 2027-01-06

Leave out `--today` to use the real date. To try it, press → twice, type 6, 10 and 12 with Enter
after each, and the spokes turn late. Then press Tab for the order list, and Enter to see why:

    Why buy 1000 Spoke on 4 Jan 2027, due 25 Jan 2027?

    Caused by
      12 City bike for the week of 1 Feb 2027

    How many
      1080 needed on 25 Jan 2027, less 540 available, leaves 540 short
      That takes 2 batches of 500, with 460 to spare

    Needed for
      1080 Spoke to build 30 Wheel on 25 Jan 2027
      └ 24 Wheel to build 12 City bike on 29 Jan 2027
        └ 12 City bike for the week of 1 Feb 2027

## Which bicycles will be late

The outlook is what happens if you place every order on its day, or today if that has passed. A build
waits for all of its components, and a scarce part goes to whatever needs it first. NOTES.md has the rules.

Late demand has `!` in the table. "Arriving" and "Stock at week's end" count each order on its expected
day, so a shortage is a negative figure. The order list's foot says when a delayed order is expected, and
what it's waiting for. Press `o` for all the demand, and Enter on a late row for what to chase:

        Week of Quantity Part          On time   All ready Days late
    18 Jan 2027        6 City bike           6 18 Jan 2027         0
    25 Jan 2027       10 City bike          10 25 Jan 2027         0
     1 Feb 2027       12 City bike           0  3 Feb 2027         2

    12 City bike for the week of 1 Feb 2027: 2 days late
       Completed by 12 City bike, expected 3 Feb 2027
    which waits for 30 Wheel, expected 31 Jan 2027
    which waits for 1000 Spoke, expected 27 Jan 2027

Its limits:

- Builds aren't split. If there are spokes for half of the wheels, the whole build still waits.
- The program doesn't know when stock arrived, so stock counts as having always been there. Once you
  receive a late part, a confirmed build that waited for it is taken to have begun on its own day.
- Nor does it know when an overdue order will arrive. An overdue purchase is taken to come today, unless
  you give it a new day.

Builds mustn't wait for each other in a circle, so sheets are refused if a part would contain itself once
the components saved with confirmed builds are counted. Receive or cancel the order that's named, and
load again. If it's the start that's refused, put the sheet back as it was until you have.

## When a supplier gives you a new day

Select the confirmed purchase in the order list, press `n`, type the day, as in `2027-02-03`, and press
Enter. The purchase is then expected on that day, or today once that has passed, and the foot says:

    Spoke
    Late: it arrives 9 days after it's needed.
    Promised for 3 Feb 2027.

The order keeps its due date. It's flagged as late if the new day is after it's needed, or once its due date
has passed. Another day replaces the first, and Enter with nothing typed takes it away. An earlier version of
the program won't open a plan that has a new day.

If the new day is before the due date, proposals are worked out as if the purchase were due on that day. So an
earlier day can shrink, put off or remove them, and taking it away brings them back. A day after the due date
changes no proposal.

## Before you cancel an order

The foot says "Nothing needs it now" only if canceling the order would change none of its part's proposals,
and the outlook gives none of it to any build or demand. Otherwise, an order with no day on which it's first
needed says "The plan still counts on it." That doesn't flag it.

## Counting during a build

Components leave the stock when you receive their build. So until then, a count has to include any that the
build has taken off the shelf, whether you enter it with `s` or in parts.csv. Otherwise they're taken twice.

The program can't know what a build has really taken, so what you type becomes the stock. But if confirmed
builds that take the part have an order day of today or earlier, the dialog for `s` adds:

    Include any taken for builds under way (up to 360).

The figure is all that those builds take, by the components that were saved with them.

## The folder

| File | What it has |
|-|-|
| parts.csv | Yours. Every bicycle, assembly and part, in the columns `part`, `stock`, `batch` and `lead_days`, which is the time to deliver or build it |
| assemblies.csv | Yours. What goes into one of each assembly, in the columns `assembly`, `part` and `quantity` |
| plan.json | The program's. Demand, confirmed orders, their new days and current stock, saved at every change |
| orders.csv | The exported order list, replaced at every export |
| outlook.csv | The exported outlook, replaced with it, in the columns `week`, `quantity`, `part`, `on_time`, `ready` and `days_late` |

The sheets are UTF-8, and are read at the start and when you press `l`. A finished good is anything
that no assembly uses. Its demand is due on the Monday of its week.

## When the sheets would overwrite your stock

The program never updates parts.csv. If a part's stock has moved from the figure there, and you then
change that figure or leave the part out, starting or loading first lists the stock that you'd lose:

    Rim: 7 in stock, 12 in the sheet
    Spoke: 20 in stock, gone from the sheet

`y` loads the sheets as they were when listed, and forgets the stock of any part that has gone. Escape
leaves the plan and its undo as they were, or at the start ends the program. Until you accept, plan.json
is untouched. A new figure that's the same as the stock isn't asked about.

It has to ask, because it can't tell a rename from a new part, or when a figure was counted. If you've
received or used some since you counted, decline, and put today's stock in the sheet.

**To rename a part:**

1. Note its stock, which is below the table when the cursor is on the part.
2. Receive or cancel the confirmed orders for it or for builds that take it, and clear any demand for it.
   Sheets are refused if they leave out a part that those use.
3. Change its name in both sheets, and put that stock in its row of parts.csv.
4. Press `l`. If the old name is listed as gone, press `y`. Then enter again what you canceled or cleared.

## Keys

| Where | Key | What it does |
|-|-|-|
| Plan | arrows, Page Up, Page Down | Move. Home goes back to this week |
| | digits, then Enter or an arrow | Set the week's demand. Escape abandons it, and Delete or Backspace clears a cell |
| | Enter, in a row of orders | Trace the first order in that cell |
| | `d` | The week's demand was delivered: clear it, and take it from stock |
| | `s` | Enter a stock count for this part |
| Orders | Enter | Trace the order back to the finished goods |
| | `c` | Confirm a proposed order, which means that you've placed it |
| | `r` | A confirmed order was received or built: add it to stock, and use up its components |
| | `x` | Cancel a confirmed order |
| | `n` | Enter the day that the supplier now promises for a confirmed purchase |
| Both | Tab, `o`, `u`, `l`, `e`, `q` | Switch screens, open the outlook, undo, load the sheets, export, quit |
| Outlook | Enter, Escape, `e`, `q` | Show what to chase, go back, export, quit. The arrows, Page Up and Page Down scroll |
| The question | `y`, Escape, `q` | Load the sheets, decline, quit without loading. The arrows, Page Up and Page Down scroll |

Confirming a late order moves it down the list to today, and the selection follows it, so that `n` acts on it.
Your next Down or Up goes on from its old place, so `c`, Down, `c` takes the late orders in turn. If there's no
other order that way, the selection stays. That still holds after `n`, but any other key ends it.

## What's proved

These rules hold of every plan that's accepted. They cover working out the plan, and the steps that change it.
Reading the files, drawing the screens and exports, and which step a key takes are only tested.

An order's *day of arrival* is its due date. If it has a new day, it's that day instead, or today once that
has passed.

**Orders**

- The plan and its outlook always follow from the loaded sheets, your entries and the plan's date.
- A part is planned from its current stock, counted once, and from all of its needs: its own demand, and
  what each confirmed or proposed build takes on the day that it starts.
- If every order comes on its day of arrival, no part runs out, unless one of its orders is flagged as late.
- Proposals cover every need. They count a confirmed order from its due date, or its new day if that's earlier,
  and for every need if an order placed today couldn't come before then.
- A proposed order is a whole number of batches, and all of a day's needs share one order. Less than a batch
  is left over on its due date, counting every order whose day of arrival has come. It's dated its lead time
  before it's needed, and is flagged exactly when that's before today.
- The order list has every proposal and each confirmed order, once each and earliest first, and nothing else.
  A confirmed order has the number, part, quantity and dates that were saved. The table has the same orders.
- A confirmed order is flagged exactly when it's overdue, or its day of arrival is after it's first
  needed. If it's flagged and isn't overdue, the part really does run out before it comes.
- Every proposed order is due on a day when its part is needed, and following such needs back ends at
  demand that you entered or at a confirmed order. An order's causes have no week's demand twice.

An order is *first needed* when the stock, the proposals and the confirmed orders that arrive ahead of it are
used up. That takes every proposal to come on its due date, even a late one that can't.

**The outlook**

- It lists all of the plan's demand.
- No order begins before its day, nor a proposed one before today. From its beginning, an order takes as many
  days as lie between its two dates, and it's never expected before today.
- A purchase with a new day is instead expected on that day, or today if that has passed.
- Nothing is promised twice. By any day, builds and demand have been given no more of a part than its stock and
  the orders expected by then. But stock counts as having always been there, so once you receive a late part,
  the outlook can give a day that's too early.
- If no order is flagged late, every order is expected on its day of arrival, and no demand is late.

**Your entries**

- An entry belongs to just one part: the one with that name in lower case.
- Confirming commits to the proposal's part, quantity, components and dates. A late one is dated from today.
- Confirming adds one confirmed order, and receiving or canceling removes just that one. No two have the same
  number. Entering demand or stock and delivering leave them all as they were.
- Entering a new day changes just that order's new day. What you type is read as a day just when it's a date
  from today on, and a refusal changes nothing.
- Receiving adds the order to the current stock and takes out its saved components. Delivering takes out
  the week's demand and clears it. Neither changes another part's stock. Unless the plan can't be worked
  out or saved, each is refused just when the stock is too low, or there's no demand to deliver.
- Undo brings back the stock, demand and confirmed orders from before the last change, and never frees an
  order's number. After a load there's nothing to undo.
- A change, an undo or a load is saved before it's shown. If it fails, the plan on the screen stays as it was.

**Starting and loading**

- Starting, loading the sheets and a change of date keep the demand and the confirmed orders as they were.
- Starting or loading drops a part's recorded stock exactly when the part has gone from the sheet, or its
  figure there has changed.
- If a part's stock differs from the sheet's figure at the last load, you don't lose it unless you accept a
  question that lists it. A question has every part whose stock you'd lose that way, with its true figures,
  and no other. Accepting loads the sheets that were listed.
- Asking and declining save nothing, and leave the plan and its undo as they were.

## What's checked at run time

- At each load, that the parts have been put in an order in which each assembly comes before its
  components. The proofs above rely on that check, and the program would stop if it failed.
- At each change, that the outlook takes each part before the builds that use it, confirmed ones included,
  so that none wait in a circle. The outlook's proofs rely on that in the same way.
- Quantities too large for 64 bits, and orders dated outside the years 0 to 9999. The change is refused.
- That the order numbers in plan.json are distinct, that it names parts in lower case, and that no build has a
  new day, when it's read.

## What's only tested

- That a sound plan is accepted, and that the program doesn't stop with an internal error.
- Reading the sheets, which includes putting each name in lower case, and reading plan.json.
- That the causes which a trace shows, and which a confirmed order keeps, are the right ones.
- That a scarce part goes out in the right order, that the outlook's days are no later than they have to be
  when something is late, and that it names the right things to wait for and to chase.
- How many days late demand is, and so that late demand gets its `!`.
- That no more of a part is proposed with new days than without them, that a day after the due date changes no
  proposal, that confirmed orders keep their sequence in the list, and that `n` is refused for a proposed
  order or a build.
- That the foot says "Nothing needs it now" just when it should, and that canceling such a purchase changes no
  proposal and no row of the outlook.
- The figure that a count's dialog gives for builds under way.
- Where the selection goes after confirming or a new day, and that 80 columns cut no figure short unmarked.
- That sheets are refused just when they would make a circle, and that the right order is named.
- The exports and the screens, including that each key makes the change that it should, by one of the
  steps above. So it's only tested that the question's list is all shown, that only `y` accepts it, that
  accepting doesn't just ask again, and that Escape at the start ends the program.
- That a saved plan reads back the same, and outlasts simulated crashes, power cuts and disk failures. A
  plan from before there were new days still opens.

The stock, orders, flags, causes, outlook and exports are also compared with a plain model, in random workshops,
after each of a random series of entries, confirmations, new days, receipts, deliveries, counts, undos,
changes to the sheets and restarts. So are the questions, which are accepted or declined at random, and what
the foot says of an order that may not be needed.

A year's plan for 1,000 parts, which has 300,000 orders, takes about 0.2 s for each change. Undo keeps
a copy of all the entries for each change, until the next load or start. At that size a copy is about 0.2 MB,
and about 1 MB once 1,000 orders are confirmed.
