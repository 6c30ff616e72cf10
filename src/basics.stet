// The terms that every module shares.

import time
import zone

pub type Quantity = Int where it >= 0
pub type Positive = Int where it >= 1
pub type Day = time.DayNumber

pub const first_day = time.Date { year: 0, month: 1, day: 1 }.day_number()

pub fn date_of(day: Day) -> time.Date { time.Date.from_day_number(day) }

// Returns text such as "4 Jan 2027".
pub fn day_text(day: Day) -> Text { zone.format("%-d %b %Y", date_of(day).start_of_day()) }

// Why something wasn't done, in words for the planner.
pub data Refusal { message: Text }

pub fn refusal(take message: Text) -> Refusal { Refusal { message } }
