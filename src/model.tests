// A slow, plain planner, written from the spec, README.md and NOTES.md. It calls none of the
// program's code.

// `in_sheet` is the stock figure that the sheet had when the part was last loaded.
pub data Item { stock: Int, in_sheet: Int, batch: Int, lead: Int }
pub data Use { assembly: Size, part: Size, quantity: Int }
pub data Wish { part: Size, day: Int, quantity: Int }

// Only a confirmed job has a number, uses of its own and perhaps a new day.
pub data Job {
  part: Size,
  start: Int,
  due: Int,
  quantity: Int,
  causes: Set<Wish> = Set(),
  number: Int? = none,
  uses: List<Use> = [],
  new_day: Int? = none,
}

// All that undo brings back.
pub data Entries { stock: List<Int>, wishes: Set<Wish>, confirmed: List<Job> }

pub data Model {
  items: List<Item>,
  // The parts that are in the sheet, in its order.
  rows: List<Size>,
  uses: List<Use>,
  today: Int,
  wishes: List<Wish> = [],
  confirmed: List<Job> = [],
  next_number: Int = 1,
  history: List<Entries> = [],
}

// Each need is given as the job of using the part.
pub fn Model.needs(self, part: Size) -> List<Job> {
  var needs = List<Job>()
  for wish in @wishes.filter(wish => wish.part == part) {
    causes = Set.of([wish])
    needs.push(Job { part, start: wish.day, due: wish.day, quantity: wish.quantity, causes })
  }

  for use in @uses.filter(use => use.part == part) {
    for job in @proposals(use.assembly) { needs.push(job.using(use)) }
  }

  for job in @confirmed {
    for use in job.uses.filter(use => use.part == part) { needs.push(job.using(use)) }
  }

  needs
}

fn Job.using(self, use: Use) -> Job {
  Job { ..self, part: use.part, due: @start, quantity: @quantity * use.quantity }
}

fn Job.counts_as_due(self) -> Int {
  if @new_day is some(day) and day < @due { day } else { @due }
}

// Goes through the days, and adds one batch at a time until there's enough.
pub fn Model.proposals(self, part: Size) -> List<Job> {
  item = @items[part]
  needs = @needs(part)
  var proposals = List<Job>()
  for day in Set.of(needs.map(need => need.due)).keys().sorted() {
    needed = total_by(day, needs)
    soonest = max(day, @today + item.lead)
    coming =
      @confirmed.filter(job => job.part == part and job.counts_as_due() <= soonest) + proposals
    supply = item.stock + coming.sum(job => job.quantity)
    var job = Job { part, start: day - item.lead, due: day, quantity: 0 }
    while supply + job.quantity < needed { job.quantity += item.batch }
    for need in needs.filter(need => need.due == day) { job.causes.add_all(need.causes) }
    job.causes = largest_of_each_week(job.causes)
    if job.quantity > 0 { proposals.push(job) }
  }

  proposals
}

// Confirmed jobs may remember other figures for the same week, which aren't more demand.
fn largest_of_each_week(causes: Set<Wish>) -> Set<Wish> {
  Set.of(causes.keys().filter(wish => causes.all(other => {
    (other.part, other.day) != (wish.part, wish.day) or other.quantity <= wish.quantity
  })))
}

pub fn Model.wanted(self, part: Size, day: Int) -> Int {
  @wishes.filter(wish => (wish.part, wish.day) == (part, day)).sum(wish => wish.quantity)
}

// A part's confirmed orders, in the order that they arrive.
pub fn Model.coming(self, part: Size) -> List<Job> {
  @confirmed.filter(job => job.part == part).sorted_by(job => @arrives(job))
}

// A new day that has passed is taken to be today.
pub fn Model.arrives(self, job: Job) -> Int {
  new_day = job.new_day else return job.due
  if new_day < @today { @today } else { new_day }
}

// The list is by the day to place each order, and then in the sheet's order.
pub fn Model.order_list(self) -> List<Job> {
  by_due = @confirmed.sorted_by(job => job.due)
  jobs = @rows.flat_map(part => by_due.filter(job => job.part == part) + @proposals(part))
  jobs.sorted_by(job => job.start)
}

// The first day on which the part would run out if neither this confirmed job nor a later one came.
pub fn Model.needed_on(self, job: Job) -> Int? {
  needs = @needs(job.part)
  proposals = @proposals(job.part)
  coming = @coming(job.part)
  earlier = coming[..coming.find(job) else panic("the job is confirmed")]
  supply = @items[job.part].stock + earlier.sum(each => each.quantity)
  days = needs.map(need => need.due)
  days.filter(day => supply + total_by(day, proposals) < total_by(day, needs)).min()
}

pub fn Model.is_late(self, job: Job) -> Bool {
  if job.number is none { return job.start < @today }
  job.due < @today or (@needed_on(job) is some(day) and day < @arrives(job))
}

pub fn Model.is_build(self, job: Job) -> Bool {
  if job.number is none { return @uses.any(use => use.assembly == job.part) }
  not job.uses.is_empty()
}

pub fn total_by(day: Int, jobs: [Job]) -> Int {
  jobs.filter(job => job.due <= day).sum(job => job.quantity)
}

// The rest is what the planner can do. Those that can be refused return whether they were done.

fn Model.entries(self) -> Entries {
  Entries { stock: @items.map(item => item.stock), wishes: Set.of(@wishes), confirmed: @confirmed }
}

// What changes nothing isn't there to be undone.
fn Model.remember(edit self, take before: Entries) {
  if before != @entries() { @history.push(before) }
}

pub fn Model.want(edit self, part: Size, day: Int, quantity: Int) {
  before = @entries()
  @wishes.retain(wish => (wish.part, wish.day) != (part, day))
  if quantity > 0 { @wishes.push(Wish { part, day, quantity }) }
  @remember(before)
}

pub fn Model.confirm(edit self, job: Job) {
  before = @entries()
  start = max(job.start, @today)
  due = start + @items[job.part].lead
  uses = @uses.filter(use => use.assembly == job.part)
  @confirmed.push(Job { ..job, start, due, number: @next_number, uses })
  @next_number += 1
  @remember(before)
}

pub fn Model.cancel(edit self, at: Size) {
  before = @entries()
  _ = @confirmed.remove(at)
  @remember(before)
}

pub fn Model.give_new_day(edit self, at: Size, day: Int?) -> Bool {
  if @is_build(@confirmed[at]) or (day is some(given) and given < @today) { return false }
  before = @entries()
  @confirmed[at].new_day = day
  @remember(before)
  true
}

pub fn Model.receive(edit self, at: Size) -> Bool {
  before = @entries()
  job = copy @confirmed[at]
  if job.uses.any(use => @items[use.part].stock < job.quantity * use.quantity) { return false }
  for use in job.uses { @items[use.part].stock -= job.quantity * use.quantity }
  @items[job.part].stock += job.quantity
  _ = @confirmed.remove(at)
  @remember(before)
  true
}

pub fn Model.deliver(edit self, at: Size) -> Bool {
  before = @entries()
  wish = @wishes[at]
  if @items[wish.part].stock < wish.quantity { return false }
  @items[wish.part].stock -= wish.quantity
  _ = @wishes.remove(at)
  @remember(before)
  true
}

pub fn Model.count(edit self, part: Size, quantity: Int) {
  before = @entries()
  @items[part].stock = quantity
  @remember(before)
}

pub fn Model.undo(edit self) -> Bool {
  earlier = @history.pop() else return false
  for part, stock in earlier.stock { @items[part].stock = stock }
  @wishes = earlier.wishes.keys()
  @confirmed = earlier.confirmed
  true
}

// Here and below, `sheets` is a model that was made from the sheets alone.
pub fn Model.can_load(self, sheets: Model) -> Bool {
  in_use = @wishes.map(wish => wish.part)
    + @confirmed.flat_map(job => job.uses.map(use => use.part) + [job.part])
  in_use.all(part => sheets.rows.has(part)) and not @has_circle(sheets)
}

// A chain of uses that's as long as there are parts has to come back to one of them.
fn Model.has_circle(self, sheets: Model) -> Bool {
  uses = sheets.uses + @confirmed.flat_map(job => job.uses)
  var reached = copy sheets.rows
  for _ in sheets.rows {
    reached = uses.filter(use => reached.has(use.assembly)).map(use => use.part)
  }

  not reached.is_empty()
}

// Each part at risk, with its stock, and its new figure unless it has gone.
pub fn Model.at_risk(self, sheets: Model) -> List<(Size, Int, Int?)> {
  var listed = List<(Size, Int, Int?)>()
  for part in @rows.sorted() {
    item = @items[part]
    if item.stock == item.in_sheet { continue }
    figure = sheets.items[part].in_sheet
    if not sheets.rows.has(part) {
      listed.push((part, item.stock, none))
    } else if figure != item.in_sheet and figure != item.stock {
      listed.push((part, item.stock, figure))
    }
  }

  listed
}

pub fn Model.load(edit self, sheets: Model) {
  for part in sheets.rows {
    loaded = sheets.items[part]
    is_new_count = not @rows.has(part) or loaded.in_sheet != @items[part].in_sheet
    @items[part] = if is_new_count { loaded } else { Item { ..loaded, stock: @items[part].stock } }
  }

  @rows = sheets.rows
  @uses = sheets.uses
  @history.clear()
}
