#!/usr/bin/env python3
"""Plans a year for a factory of 1,000 parts, and checks both exports against the sheets."""
import collections
import csv
import datetime
import itertools
import json
import random
from pathlib import Path

from terminal import Program

random.seed(1)
today = datetime.date(2027, 1, 6)
counts = {"bike": 40, "module": 100, "unit": 200, "part": 660}
levels = [[f"{kind} {n}" for n in range(count)] for kind, count in counts.items()]
parts = {
    name: (random.randrange(50), random.choice([1, 5, 20]), random.randrange(21))
    for level in levels
    for name in level
}
contents = {
    assembly: {part: random.randint(1, 4) for part in random.sample(below, 10)}
    for level, below in zip(levels, levels[1:])
    for assembly in level
}
mondays = [str(datetime.date(2027, 1, 4) + datetime.timedelta(weeks=n)) for n in range(52)]
demand = [
    {"part": bike, "week": monday, "quantity": random.randint(1, 30)}
    for bike in levels[0]
    for monday in mondays
]

with open("parts.csv", "w") as sheet:
    sheet.write("part,stock,batch,lead_days\n")
    csv.writer(sheet).writerows((name, *figures) for name, figures in parts.items())
with open("assemblies.csv", "w") as sheet:
    sheet.write("assembly,part,quantity\n")
    csv.writer(sheet).writerows((name, *use) for name in contents for use in contents[name].items())

# Every figure in the sheet is new, so the start asks about all of the parts.
recorded = {name: {"in_sheet": 50, "on_hand": 5000} for name in parts}
Path("plan.json").write_text(json.dumps({"demand": demand, "stock": recorded}))

program = Program(".", "--today", str(today))
program.press("", "your stock of 1,000 parts")
program.press("\x1b[F", "unit 99: 5000 in stock")
program.press("y", "Demand")
program.press("777\r", "777")
demand[0]["quantity"] = 777
program.press("\t\r", "Caused by")
program.press("\ro", "Days late")
program.press("\r", "which waits for")
program.press("\r\x1b[F", "27 Dec 2027")
program.press("e", "Exported")

# The last purchase in the list is confirmed, and then put off until after all the demand.
with open("orders.csv", encoding="utf-8-sig", newline="") as sheet:
    actions = [order["action"] for order in csv.DictReader(sheet)]
rows_up = actions[::-1].index("buy")
new_days = {len(actions) - 1 - rows_up: datetime.date(2028, 2, 1)}
program.press("\x1b", "Order on")
program.press("\x1b[F" + "\x1b[A" * rows_up + "c", "Confirmed order 1")
program.press("n2028-02-01\r", "is 1 Feb 2028.")
program.press("e", "Exported")

# The first two orders are late, and are confirmed in turn. The exports stay as they were.
program.press("\x1b[Hc\x1b[Bc", "Confirmed order 3")
program.quit()
with open("orders.csv", encoding="utf-8-sig", newline="") as sheet:
    first_two = [order["part"] for order in itertools.islice(csv.DictReader(sheet), 2)]
confirmed = json.loads(Path("plan.json").read_text())["confirmed"]
assert [order["part"] for order in confirmed[1:]] == first_two

changes = {name: collections.Counter() for name in parts}
arrivals = set()
orders = {name: [] for name in parts}
for entry in demand:
    changes[entry["part"]][entry["week"]] -= entry["quantity"]
with open("orders.csv", encoding="utf-8-sig", newline="") as sheet:
    for row, order in enumerate(csv.DictReader(sheet)):
        name, quantity = order["part"], int(order["quantity"])
        _, batch, lead_days = parts[name]
        start, due = (datetime.date.fromisoformat(order[column]) for column in ("order_on", "due"))
        assert quantity > 0 and quantity % batch == 0 and (due - start).days == lead_days, order
        assert (order["late"] == "yes") == (start < today or row in new_days), order
        changes[name][order["due"]] += quantity
        arrivals.add((name, order["due"]))
        orders[name].append((max(start, today), row, quantity))
        for part, each in contents.get(name, {}).items():
            changes[part][order["order_on"]] -= quantity * each

for name, (stock, batch, _) in parts.items():
    for day, change in sorted(changes[name].items()):
        stock += change
        assert stock >= 0, f"{name} runs out on {day}"
        assert stock < batch or (name, day) not in arrivals, f"too many {name} arrive on {day}"

# A need is its day, its build's row in the order list or -1 for demand, and its quantity.
needs = {name: [] for name in parts}
for entry in demand:
    needs[entry["part"]].append((datetime.date.fromisoformat(entry["week"]), -1, entry["quantity"]))
for name in contents:
    for part, each in contents[name].items():
        needs[part] += [(day, row, quantity * each) for day, row, quantity in orders[name]]

begins = {row: day for listed in orders.values() for day, row, _ in listed}
outlook = []
for name in reversed(parts):
    stock, _, lead_days = parts[name]
    lead = datetime.timedelta(lead_days)
    coming = sorted(
        (new_days.get(row, begins[row] + lead), row, quantity) for _, row, quantity in orders[name]
    )
    unopened, ready, left, ahead = iter(coming), None, stock, 0
    for day, row, quantity in sorted(needs[name]):
        while left < quantity:
            ready, _, more = next(unopened)
            left += more
        if row < 0:
            there = stock + sum(more for expected, _, more in coming if expected <= day) - ahead
            days_late = max((ready - day).days, 0) if ready else 0
            cells = (day, quantity, name, min(max(there, 0), quantity), ready or "in stock", days_late)
            outlook.append([str(cell) for cell in cells])
        elif ready:
            begins[row] = max(begins[row], ready)
        left -= quantity
        ahead += quantity

assert any(cells[4].startswith("2028-02") for cells in outlook), "the new day delayed nothing"
outlook.sort(key=lambda cells: (cells[0], levels[0].index(cells[2])))
with open("outlook.csv", encoding="utf-8-sig", newline="") as sheet:
    assert list(csv.reader(sheet))[1:] == outlook
