// What the planner has entered. Parts are named by their keys, so the sheets can be rearranged.
import json { Json }
import time
import ./basics { Positive, Quantity }

// A week is named by its Monday, which is the day on which its goods are due.
pub type Week = time.Date where it.weekday() == 1

pub data Demand { part: Text, week: Week, quantity: Positive }

pub type Book { pub readonly demand: List<Demand> = [] }

pub Book is Json { is_saved = true }

pub fn Book.new() -> Book { Book {} }

pub fn Book.set_demand(edit self, part: Str, week: Week, quantity: Quantity) {
  @demand.retain(entry => not (entry.part == part and entry.week == week))
  if quantity > 0 { @demand.push(Demand { part, week, quantity }) }
}
