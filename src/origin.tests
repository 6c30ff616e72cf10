import ./book { Book }
import ./catalog { Catalog }
import ./samples { bikes, today, week }

test "an order is traced to the demand that it's for, and not to other weeks'" {
  var book = Book.new()
  book.set_demand("city bike", week("2027-02-01"), 10)
  book.set_demand("cargo bike", week("2027-02-01"), 1)
  book.set_demand("cargo bike", week("2027-03-01"), 20)
  workshop = Workshop.new(Frozen.of(bikes()), book, today())
  spoke_orders = workshop.schedule.parts[0].orders
  expect causes(workshop, spoke_orders[0]) == [book.demand[1], book.demand[0]]
  expect causes(workshop, spoke_orders[1]) == [book.demand[2]]
}

test "a million million paths to one bicycle take a few lines" {
  var parts = "part,stock,batch,lead_days\njoint 0,0,1,0\n"
  var assemblies = "assembly,part,quantity\n"
  for level in 0..40 {
    parts.add("joint {level + 1},0,1,0\n")
    for side in ["left", "right"] {
      parts.add("{side} {level},0,1,0\n")
      assemblies.add("joint {level},{side} {level},1\n{side} {level},joint {level + 1},1\n")
    }
  }

  var book = Book.new()
  book.set_demand("joint 0", week("2027-02-01"), 1)
  workshop = Workshop.new(Frozen.of(Catalog.parse(parts, assemblies)), book, today())
  last = workshop.schedule.orders.size - 1
  expect workshop.schedule.orders[last].quantity == 1 << 40
  expect links(workshop, last).size == 161 and causes(workshop, last) == book.demand
}
