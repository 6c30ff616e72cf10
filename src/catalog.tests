const parts = "part,stock,batch,lead_days\nSpoke,900,500,21\nBike,0,1,0\nWheel,4,10,7\n"
const assemblies = "assembly,part,quantity\n"

fn complaint(parts_csv: Str, assemblies_csv: Str) -> Text {
  _ = Catalog.parse(parts_csv, assemblies_csv) catch e { return e.message }
  "none"
}

test "assemblies come before their parts, whatever the order of the sheets" {
  catalog = Catalog.parse(parts, assemblies + "Wheel,Spoke,36\nBike,Wheel,2\nBike,Spoke,4\n")
  expect catalog.top_down.map(id => catalog.parts[id].name) == ["Bike", "Wheel", "Spoke"]
  expect catalog.parts.map(part => part.is_finished_good) == [false, true, false]
  expect catalog.parts[2].components == [Component { part: 0, quantity: 36 }]
  spoke = catalog.parts[0]
  expect (spoke.sheet_stock, spoke.batch, spoke.lead_days) == (900, 500, 21)
}

test "a sequence fails the check if it leaves out a part, repeats one or has it too early" {
  catalog = Catalog.parse(parts, assemblies + "Wheel,Spoke,36\n")
  expect checks_out([1, 2, 0], catalog.parts) and checks_out([2, 0, 1], catalog.parts)
  expect not checks_out([2, 0], catalog.parts)
  expect not checks_out([1, 1, 2, 0], catalog.parts)
  expect not checks_out([1, 0, 2], catalog.parts)
}

test "sheets are read as spreadsheets save them" {
  catalog = Catalog.parse(
    "\u{feff}Lead_days;Part; Stock ;Batch;Notes\r\n7; Rad, groß ;1;2;x\r\n;;;;\r\n0;Rim;0;1;\r\n",
    assemblies + "\"RAD, GROß\",rim,1\n",
  )
  expect catalog.parts.map(part => part.name) == ["Rad, groß", "Rim"]
  expect catalog.parts[0].is_assembly() and catalog.parts[0].lead_days == 7
}

test "the planner's own columns and blank rows don't get a sheet refused" {
  sheet = each(
    "part,stock,batch,lead_days,Supplier,Price,Supplier,Price\nRim,1,1,1,Ash,9,Birch,8\n",
    "part;stock;batch;lead_days;Firm, street, town, zip, land, phone\nRim;1;1;1;A, B, C, D, E, F\n",
    "part,stock,batch,lead_days\nRim,1,1,1\n \n",
    ",,,\npart,stock,batch,lead_days\nRim,1,1,1\n",
  )
  expect complaint(sheet, assemblies) == "none"
}

const own_texts: List<Text> = ["", "Price", "price", "a,b,c,d,e,f,g,h", "a;b;c;d;e;f;g;h", "28\"\n"]

// `heading` and `cell` choose among `own_texts`.
type OwnColumn { place: u8, heading: u8, cell: u8 }
type BlankRow { place: u8, extra_cells: u8 }

fn laid_out(sheet: Str, separator: csv.Separator, own: [OwnColumn], blanks: [BlankRow]) -> Text {
  var rows = csv.rows(sheet, ',')
  for column in own {
    place = column.place % (rows[0].size + 1)
    for at, edit row in rows {
      choice = if at == 0 { column.heading } else { column.cell }
      row.insert(place, own_texts[choice % own_texts.size])
    }
  }

  for blank in blanks {
    rows.insert(blank.place % (rows.size + 1), List.filled(1 + blank.extra_cells % 8, " "))
  }

  var writer = csv.Writer.for_programs(separator)
  for row in rows { writer.write_row(row) }
  writer.take_text()
}

test "the separator, other columns and blank rows make no difference to what's read" (
  own: List<OwnColumn>,
  blanks: List<BlankRow>,
) {
  separator: csv.Separator = each(',', ';', '\t')
  uses = assemblies + "Wheel,Spoke,36\nBike,Wheel,2\n"
  catalog =
    Catalog.parse(laid_out(parts, separator, own, blanks), laid_out(uses, separator, own, blanks))
  expect catalog.parts == Catalog.parse(parts, uses).parts
}

test "a mistake in the parts sheet is refused with its row" {
  expect complaint(parts + " wheel,1,1,1\n", assemblies)
    == "parts.csv, row 5: wheel is listed twice"
  expect complaint(parts + ",1,1,1\n", assemblies) == "parts.csv, row 5: the part has no name"
  expect complaint(parts + "Rim,1,0,1\n", assemblies)
    == `parts.csv, row 5: batch has to be a whole number from 1 up, not "0"`
  stock = each("-1", "", "1.5", "many", "9223372036854775808")
  expect complaint(parts + "Rim,{stock},1,1\n", assemblies).contains("row 5: stock has to be")
}

test "a sheet that lacks a column, a cell or any part is refused" {
  expect complaint("part,stock,batch\n", assemblies) == "parts.csv has no column named lead_days"
  expect complaint(parts, "") == "assemblies.csv has no column named assembly"
  expect complaint("part,stock,batch,lead_days\n", assemblies) == "parts.csv lists no parts"
  expect complaint(parts + "Rim,1\n", assemblies)
    == "parts.csv: a row has a different number of cells than the header, on line 5"
}

test "a sheet is refused if it's unclear which cell is meant" {
  expect complaint("part,stock,batch,lead_days,Stock\nRim,1,1,1,2\n", assemblies)
    == "parts.csv has two columns named stock"
  expect complaint(parts + "Rim,1,000,1,1\n", assemblies)
    == "parts.csv: a row has a different number of cells than the header, on line 5"
}

test "a mistake in the assemblies sheet is refused with its row" {
  expect complaint(parts, assemblies + "Wheel,Spokes,36\n")
    == `assemblies.csv, row 2: "Spokes" isn't in parts.csv`
  expect complaint(parts, assemblies + "Wheel,Spoke,18\nWheel,Spoke,18\n")
    == "assemblies.csv, row 3: Spoke is listed twice for Wheel"
  expect complaint(parts, assemblies + "Wheel,Spoke,0\n").contains("row 2: quantity has to be")
}

test "an assembly can't contain itself" {
  expect complaint(parts, assemblies + "Wheel,Wheel,1\n")
    == "assemblies.csv: Wheel contains itself: Wheel > Wheel"
  expect complaint(parts, assemblies + "Bike,Wheel,2\nWheel,Bike,1\n")
    == "assemblies.csv: Bike contains itself: Bike > Wheel > Bike"
}

test "no text makes the reader panic" (more_parts: Text, more_assemblies: Text) {
  _ = complaint(parts + more_parts, assemblies + more_assemblies)
}
