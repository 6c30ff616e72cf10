import ./book { Book }
import ./catalog { Catalog }
import ./samples { today, week }

test "a part's name can't break the columns or run as a formula" {
  catalog = Catalog.parse(
    "part,stock,batch,lead_days\n\"=Tube, 28\"\"\",0,5,7\n",
    "assembly,part,quantity\n",
  )
  var book = Book.new()
  book.set_demand(catalog.parts[0].key, week("2027-02-01"), 1)
  workshop = Workshop.new(Frozen.of(catalog), book, today())
  rows = csv.rows(order_list(workshop), ',')
  expect rows[1] == ["2027-01-25", "buy", "5", `'=Tube, 28"`, "2027-02-01", "proposed", "no"]
  expect csv.rows(outlook(workshop), ',')[1]
    == ["2027-02-01", "1", `'=Tube, 28"`, "1", "2027-02-01", "0"]
}
