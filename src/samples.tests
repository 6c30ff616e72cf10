// Two workshops for the tests: a small one, and the one in example/.
import time
import ./basics { Day }
import ./book { Week }
import ./catalog { Catalog }

// Spokes are used at two levels: in wheels, and as spares that go with a cargo bike.
pub const parts_csv = """
  part,stock,batch,lead_days
  Spoke,100,500,14
  City bike,0,1,0
  Cargo bike,0,1,0
  Wheel,2,10,7
  """

pub const assemblies_csv = """
  assembly,part,quantity
  City bike,Wheel,2
  Cargo bike,Wheel,3
  Cargo bike,Spoke,6
  Wheel,Spoke,36
  """

pub const example_parts: Str = embed "../example/parts.csv"
pub const example_assemblies: Str = embed "../example/assemblies.csv"

pub fn bikes() -> Catalog {
  Catalog.parse(parts_csv, assemblies_csv) catch e { panic("{e.message}") }
}

pub fn date(text: Str) -> time.Date { time.Date.parse(text) else panic("that isn't a date") }
pub fn day(text: Str) -> Day { date(text).day_number() }
pub fn week(text: Str) -> Week { Week(date(text)) }

// This is a Wednesday.
pub fn today() -> Day { day("2027-01-06") }
