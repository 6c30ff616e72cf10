// What the planner has entered. Parts are named by their keys, so the sheets can be rearranged.
import json { Json }
import time
import ./basics { Positive, Quantity }

// A week is named by its Monday, which is the day on which its goods are due.
pub type Week = time.Date where it.weekday() == 1

pub data Demand { part: Text, week: Week, quantity: Positive }

// An order that the planner has committed to. `causes` is the demand that it was proposed for.
pub data Confirmed {
  number: Positive,
  part: Text,
  quantity: Positive,
  start: time.Date,
  due: time.Date,
  causes: List<Demand>,
}

pub type Book {
  pub readonly demand: List<Demand> = [],
  pub readonly confirmed: List<Confirmed> = [],
  pub readonly next_number: Positive = 1,
}
  // A number stands for one order.
  claim every order in @confirmed { order.number < @next_number }
  claim every at in 1..@confirmed.size { @confirmed[at - 1].number < @confirmed[at].number }

  // Nothing rewrites a confirmed order. The methods' own claims say which of them remove one.
  claim every method {
    @next_number >= old @next_number and every order in @confirmed {
      order.number >= old @next_number or (old @confirmed).has(order)
    }
  }

pub Book is Json { is_saved = true }

pub fn Book.new() -> Book { Book {} }

pub fn Book.set_demand(edit self, part: Str, week: Week, quantity: Quantity) {
  claim @confirmed == old @confirmed

  @demand.retain(entry => not (entry.part == part and entry.week == week))
  if quantity > 0 { @demand.push(Demand { part, week, quantity }) }
}

// The order has to have the next number.
pub fn Book.confirm(edit self, take order: Confirmed) {
  require order.number == @next_number
  claim @confirmed == old @confirmed + [order]

  @next_number += 1
  @confirmed.push(order)
}

pub fn Book.cancel(edit self, number: Int) {
  claim @confirmed == (old @confirmed).filter(order => order.number != number)

  @confirmed.retain(order => order.number != number)
}

// An undone order may already have been exported, so its number isn't given to another.
pub fn Book.skip_numbers_of(edit self, later: Book) {
  claim @confirmed == old @confirmed

  @next_number = max(@next_number, later.next_number)
}

pub fn Book.order(self, number: Int) -> read Confirmed {
  @confirmed.first_where(order => order.number == number) else panic("the number is from this book")
}
