#!/usr/bin/env python3
"""Plans a year for a factory of 1,000 parts, and checks the exported list against the sheets."""
import collections
import csv
import datetime
import json
import random
from pathlib import Path

from terminal import Program

random.seed(1)
today = datetime.date(2027, 1, 6)
counts = {"bike": 40, "module": 100, "unit": 200, "part": 660}
levels = [[f"{kind} {n}" for n in range(count)] for kind, count in counts.items()]
parts = {
    name: (random.randrange(50), random.choice([1, 5, 20]), random.randrange(21))
    for level in levels
    for name in level
}
contents = {
    assembly: {part: random.randint(1, 4) for part in random.sample(below, 10)}
    for level, below in zip(levels, levels[1:])
    for assembly in level
}
mondays = [str(datetime.date(2027, 1, 4) + datetime.timedelta(weeks=n)) for n in range(52)]
demand = [
    {"part": bike, "week": monday, "quantity": random.randint(1, 30)}
    for bike in levels[0]
    for monday in mondays
]

with open("parts.csv", "w") as sheet:
    sheet.write("part,stock,batch,lead_days\n")
    csv.writer(sheet).writerows((name, *figures) for name, figures in parts.items())
with open("assemblies.csv", "w") as sheet:
    sheet.write("assembly,part,quantity\n")
    csv.writer(sheet).writerows((name, *use) for name in contents for use in contents[name].items())

# Every figure in the sheet is new, so the start asks about all of the parts.
recorded = {name: {"in_sheet": 50, "on_hand": 5000} for name in parts}
Path("plan.json").write_text(json.dumps({"demand": demand, "stock": recorded}))

program = Program(".", "--today", str(today))
program.press("", "your stock of 1,000 parts")
program.press("\x1b[F", "unit 99: 5000 in stock")
program.press("y", "Demand")
program.press("777\r", "777")
demand[0]["quantity"] = 777
program.press("\t\r", "Caused by")
program.press("\re", "Exported")
program.quit()

changes = {name: collections.Counter() for name in parts}
arrivals = set()
for entry in demand:
    changes[entry["part"]][entry["week"]] -= entry["quantity"]
with open("orders.csv", encoding="utf-8-sig", newline="") as sheet:
    for order in csv.DictReader(sheet):
        name, quantity = order["part"], int(order["quantity"])
        _, batch, lead_days = parts[name]
        start, due = (datetime.date.fromisoformat(order[column]) for column in ("order_on", "due"))
        assert quantity > 0 and quantity % batch == 0 and (due - start).days == lead_days, order
        assert (order["late"] == "yes") == (start < today), order
        changes[name][order["due"]] += quantity
        arrivals.add((name, order["due"]))
        for part, each in contents.get(name, {}).items():
            changes[part][order["order_on"]] -= quantity * each

for name, (stock, batch, _) in parts.items():
    for day, change in sorted(changes[name].items()):
        stock += change
        assert stock >= 0, f"{name} runs out on {day}"
        assert stock < batch or (name, day) not in arrivals, f"too many {name} arrive on {day}"
