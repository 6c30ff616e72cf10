// What the planner has entered. Parts are named by their keys, so the sheets can be rearranged.
import json { Json }
import time
import ./basics { Day, Positive, Quantity, refusal }
import ./catalog { Catalog, Part, PartId }

// A week is named by its Monday, which is the day on which its goods are due.
pub type Week = time.Date where it.weekday() == 1

pub data Demand { part: Text, week: Week, quantity: Positive }

// How many of a part go into one of an assembly.
pub data Usage { part: Text, quantity: Positive }

// An order that the planner has committed to. It keeps its own `components`, which are empty for a
// purchase, so that editing the sheets can't change it. `causes` is the demand it was proposed for.
pub data Confirmed {
  number: Positive,
  part: Text,
  quantity: Positive,
  start: time.Date,
  due: time.Date,
  components: List<Usage>,
  causes: List<Demand>,
  // The day that the supplier now promises, in place of `due`.
  new_day: time.Date? = none,
} where @new_day is none or @components.is_empty(), "only a purchase can have a new day"

pub spec fn Confirmed.as_placed(self) -> Confirmed { Confirmed { ..self, new_day: none } }

// A part's stock, once it has moved from the figure `in_sheet`, which the parts sheet had then.
pub data Stock { in_sheet: Quantity, on_hand: Quantity }

pub type Book {
  pub readonly stock: Map<Text, Stock> = Map(),
  pub readonly demand: List<Demand> = [],
  pub readonly confirmed: List<Confirmed> = [],
  pub readonly next_number: Positive = 1,
}
  // A number stands for one order.
  claim every order in @confirmed { order.number < @next_number }
  claim every at in 1..@confirmed.size { @confirmed[at - 1].number < @confirmed[at].number }

  // Nothing rewrites a confirmed order as it was placed. The methods' own claims say which of them
  // remove one, or change its new day.
  claim every method {
    @next_number >= old @next_number and every order in @confirmed {
      order.number >= old @next_number
        or any earlier in old @confirmed { earlier.as_placed() == order.as_placed() }
    }
  }

pub Book is Json { is_saved = true }

pub fn Book.new() -> Book { Book {} }

pub fn Book.part_keys(self) -> List<Text> {
  in_orders = @confirmed.flat_map(order => {
    order.components.map(each => each.part) + order.causes.map(each => each.part) + [order.part]
  })

  @stock.keys() + @demand.map(entry => entry.part) + in_orders
}

spec fn Book.wanted(self, part: Str, week: Week) -> Int {
  @demand.sum(entry => if entry.part == part and entry.week == week { entry.quantity } else { 0 })
}

spec fn Book.demand_outside(self, part: Str, week: Week) -> [Demand] {
  @demand.filter(entry => entry.part != part or entry.week != week)
}

pub fn Book.demand_for(self, part: Str, week: Week) -> Int {
  @demand.sum(entry => if entry.part == part and entry.week == week {
    Int(entry.quantity)
  } else {
    0
  })
}

// Here and in `set_stock`, the same figure again leaves an equal book, so it isn't a step to undo.
pub fn Book.set_demand(edit self, part: Str, week: Week, quantity: Quantity) {
  claim @wanted(part, week) == quantity
  claim @demand_outside(part, week) == (old self).demand_outside(part, week)
  claim @confirmed == old @confirmed and identical(@stock, old @stock)

  if quantity == @demand_for(part, week) { return }
  @demand.retain(entry => not (entry.part == part and entry.week == week))
  if quantity > 0 { @demand.push(Demand { part, week, quantity }) }
}

// The order has to have the next number.
pub fn Book.confirm(edit self, take order: Confirmed) {
  require order.number == @next_number
  claim fails == (old @next_number == Int.max_value())
  claim @confirmed == if succeeds { old @confirmed + [order] } else { old @confirmed }
  claim @demand == old @demand and identical(@stock, old @stock)

  @next_number = @next_number.checked_add(1) else fail refusal("the order numbers have run out")
  @confirmed.push(order)
}

pub fn Book.cancel(edit self, number: Int) {
  claim @confirmed == (old @confirmed).filter(order => order.number != number)
  claim @demand == old @demand and identical(@stock, old @stock)

  @confirmed.retain(order => order.number != number)
}

// The order with this number has the day, and nothing else differs.
pub spec fn gives_new_day(before: Book, after: Book, number: Int, day: time.Date?) -> Bool {
  after.demand == before.demand
    and identical(after.stock, before.stock)
    and after.confirmed.size == before.confirmed.size
    and every at, order in before.confirmed {
      after.confirmed[at].as_placed() == order.as_placed()
        and after.confirmed[at].new_day == if order.number == number { day } else { order.new_day }
    }
}

// The order has to be a purchase. A day of none takes its new day away.
pub fn Book.set_new_day(edit self, number: Int, day: time.Date?) {
  claim gives_new_day(old self, self, number, day)

  at = @confirmed.find_where(order => order.number == number)
    else panic("the number is from this book")
  @confirmed[at].new_day = day
}

pub fn Book.stock_of(self, part: Part) -> Quantity {
  claim @stock.has(part.key) or result == part.sheet_stock

  @stock.get(part.key)?.on_hand else part.sheet_stock
}

spec fn keeps_other_stock(before: Book, after: Book, part: Part) -> Bool {
  every key: Text {
    key == part.key or after.stock.get(key) == before.stock.get(key)
  }
}

pub fn Book.set_stock(edit self, part: Part, on_hand: Quantity) {
  claim @stock_of(part) == on_hand
  claim keeps_other_stock(old self, self, part)
  claim @confirmed == old @confirmed and @demand == old @demand

  // Otherwise the next load would take the sheet's old figure for a new count.
  claim if on_hand != (old self).stock_of(part) {
    @stock.get(part.key)?.in_sheet == part.sheet_stock
  }

  if on_hand == @stock_of(part) { return }
  @stock[part.key] = Stock { in_sheet: part.sheet_stock, on_hand }
}

// The plan for this catalog has the same stock of the part, unless that was only the sheet's
// figure.
pub spec fn keeps_stock(key: Str, stock: Stock, after: Book, catalog: Catalog) -> Bool {
  stock.on_hand == stock.in_sheet
    or any part in catalog.parts { part.key == key and after.stock_of(part) == stock.on_hand }
}

// Only the recorded stock differs, and just where the part has gone or its figure has changed.
pub spec fn takes_new_counts(before: Book, after: Book, catalog: Catalog) -> Bool {
  after.confirmed == before.confirmed
    and after.demand == before.demand
    and after.next_number == before.next_number
    and (every key, _ in after.stock { before.stock.has(key) })
    and every key, stock in before.stock {
      if catalog.find(key) is some(id) and catalog.parts.get(id)?.sheet_stock == stock.in_sheet {
        after.stock.get(key) == stock
      } else {
        not after.stock.has(key)
      }
    }
}

// A figure that has changed in the sheet is a new count. One that hasn't is older than what's
// recorded here, so loading the sheets again doesn't undo receipts and deliveries. A part that
// has gone is forgotten.
pub fn Book.accept_new_counts(edit self, catalog: Catalog) {
  claim takes_new_counts(old self, self, catalog)

  @stock.retain((key, stock) => {
    id = catalog.find(key) else return false
    catalog.parts[id].sheet_stock == stock.in_sheet
  })
}

// How many of a part it takes to build `quantity` from these components.
pub spec fn used_by(components: [Usage], quantity: Int, catalog: Catalog, part: PartId) -> Int {
  components.sum(each => if catalog.find(each.part) == part { quantity * each.quantity } else { 0 })
}

// How many of a part the builds under way take. Those stay in its stock until they're received.
pub fn Book.in_builds_under_way(self, part: Part, today: Day) -> Int {
  @confirmed.sum(order => {
    if order.start.day_number() > today { return 0 }
    order.components.sum(each => if each.part == part.key {
      order.quantity * each.quantity
    } else {
      0
    })
  })
}

// Closes an order, and adds it to the stock. An assembly uses up its components. If one is
// short, others may already have been taken, so call this on a copy.
pub fn Book.receive(edit self, catalog: Catalog, number: Int) {
  spec received = (old self).order(number)
  claim if succeeds {
    @confirmed == (old @confirmed).filter(order => order.number != number)
  }

  claim if succeeds {
    every id, part in catalog.parts {
      @stock_of(part)
        == (old self).stock_of(part)
          - used_by(received.components, received.quantity, catalog, id)
          + if catalog.find(received.part) == id { received.quantity } else { 0 }
    }
  }

  claim fails == any id, part in catalog.parts {
    (old self).stock_of(part) < used_by(received.components, received.quantity, catalog, id)
  }

  claim @demand == old @demand

  order = copy @order(number)
  for at, component in order.components {
    invariant every id, part in catalog.parts {
      @stock_of(part)
        == (old self).stock_of(part) - used_by(order.components[..at], order.quantity, catalog, id)
    }

    prove if catalog.find(component.part) is some(id) {
      used_by(order.components[..at], order.quantity, catalog, id)
          + order.quantity * component.quantity
        <= used_by(order.components, order.quantity, catalog, id)
    } by {
      prove order.components == order.components[..at] + [component] + order.components[at + 1..]
    }

    @take_stock(part_of(catalog, component.part), order.quantity * component.quantity)
  }

  part = part_of(catalog, order.part)
  @set_stock(part, @stock_of(part) + order.quantity)
  @cancel(number)
}

fn part_of(catalog: Catalog, key: Str) -> read Part { catalog.parts[part_id(catalog, key)] }

pub fn part_id(catalog: Catalog, key: Str) -> PartId {
  catalog.find(key) else panic("making a schedule checks the book's parts")
}

// Closes a week's demand, and takes it out of the stock. Returns how many that was.
pub fn Book.deliver(edit self, part: Part, week: Week) -> Int {
  spec wanted = (old self).wanted(part.key, week)
  claim fails == (wanted == 0 or (old self).stock_of(part) < wanted)
  claim if succeeds {
    result == wanted
      and @stock_of(part) == (old self).stock_of(part) - wanted
      and @wanted(part.key, week) == 0
  }

  claim @demand_outside(part.key, week) == (old self).demand_outside(part.key, week)
  claim keeps_other_stock(old self, self, part)
  claim @confirmed == old @confirmed

  quantity = @demand_for(part.key, week)
  if quantity == 0 { fail refusal("there's no demand in this cell") }
  @take_stock(part, quantity)
  @set_demand(part.key, week, 0)
  quantity
}

fn Book.take_stock(edit self, part: Part, quantity: Quantity) {
  claim fails == ((old self).stock_of(part) < quantity)
  claim if succeeds { @stock_of(part) == (old self).stock_of(part) - quantity }
  claim keeps_other_stock(old self, self, part)
  claim @confirmed == old @confirmed and @demand == old @demand

  on_hand = @stock_of(part)
  if on_hand < quantity {
    fail refusal("that takes {quantity} {part.name}, and the stock is {on_hand}")
  }

  @set_stock(part, on_hand - quantity)
}

// An undone order may already have been exported, so its number isn't given to another.
pub fn Book.skip_numbers_of(edit self, later: Book) {
  claim @next_number >= later.next_number
  claim @confirmed == old @confirmed and @demand == old @demand and identical(@stock, old @stock)

  @next_number = max(@next_number, later.next_number)
}

pub fn Book.order(self, number: Int) -> read Confirmed {
  claim result.number == number and @confirmed.has(result)

  @confirmed.first_where(order => order.number == number) else panic("the number is from this book")
}
