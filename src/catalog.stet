// The parts and what each is made of, as read from the planner's two sheets.
import csv
import graph
import unicode
import ./basics { Positive, Quantity, refusal }

pub const parts_sheet = "parts.csv"
pub const assemblies_sheet = "assemblies.csv"

const separators: List<csv.Separator> = [',', ';', '\t']

// A position in `Catalog.parts`.
pub type PartId = Size

pub data Component { part: PartId, quantity: Positive }

pub data Part {
  name: Text,
  // The name without regard to case, by which the sheets and the saved plan refer to the part.
  key: Text,
  sheet_stock: Quantity,
  batch: Positive,
  lead_days: Quantity,
  components: List<Component> = [],
  is_finished_good: Bool = true,
}

pub fn Part.is_assembly(self) -> Bool { not @components.is_empty() }

pub type Catalog {
  pub readonly parts: List<Part>,
  // Every part, each after all the assemblies that use it.
  pub readonly top_down: List<PartId>,
  ids: Map<Text, PartId>,
}
  claim is_index(@ids, @parts)
  claim is_top_down(@top_down, @parts)

// Each key leads to its own part, so no two parts share one.
spec fn is_index(ids: Map<Text, PartId>, parts: [Part]) -> Bool {
  (every key, id in ids { id < parts.size and parts[id].key == key })
    and every id, part in parts { ids.get(part.key) == id }
}

// The sequence has each part once, and an assembly's components all come after it.
pub spec fn is_top_down(sequence: [PartId], parts: [Part]) -> Bool {
  (every id in 0..parts.size {
    any each in sequence { each == id }
  })
    and every at, id in sequence {
      id < parts.size
        and (every earlier in 0..at { sequence[earlier] != id })
        and every component in parts[id].components {
          component.part < parts.size
            and every earlier in 0..=at { sequence[earlier] != component.part }
        }
    }
}

pub fn Catalog.find(self, key: Str) -> PartId? {
  // The book compares keys with `==`, so the two agree on which part an entry is about.
  claim every id, part in @parts { (result == id) == (part.key == key) }

  @ids.get(key)
}

// A part that has left the sheet is known only by its key.
pub fn Catalog.name_of(self, key: Str) -> Text {
  if @find(key) is some(id) { @parts[id].name } else { key }
}

pub fn Catalog.parse(parts_csv: Str, assemblies_csv: Str) -> Catalog {
  var draft = Draft {}
  for row in read_rows(parts_sheet, parts_csv, ["part", "stock", "batch", "lead_days"]) {
    draft.add_part(row)
  }

  if draft.parts.is_empty() { fail refusal("{parts_sheet} lists no parts") }
  for row in read_rows(assemblies_sheet, assemblies_csv, ["assembly", "part", "quantity"]) {
    draft.add_component(row)
  }

  top_down = sort_top_down(draft.parts)
  Catalog { parts: draft.parts, top_down, ids: draft.ids }
}

// The rows that have been read so far.
type Draft { parts: List<Part> = [], ids: Map<Text, PartId> = Map() }
  claim is_index(@ids, @parts)

fn Draft.add_part(edit self, row: Row) {
  name = row.cell("part")
  if name.is_empty() { fail refusal("{row.place}: the part has no name") }
  key = unicode.name_key(name)
  if @ids.has(key) { fail refusal("{row.place}: {name} is listed twice") }

  part = Part {
    name,
    key,
    sheet_stock: row.number("stock", 0),
    batch: row.number("batch", 1),
    lead_days: row.number("lead_days", 0),
  }

  @ids[part.key] = @parts.size
  @parts.push(part)
}

fn Draft.add_component(edit self, row: Row) {
  assembly = @part_named_in(row, "assembly")
  part = @part_named_in(row, "part")
  if @parts[assembly].components.any(component => component.part == part) {
    fail refusal("{row.place}: {@parts[part].name} is listed twice for {@parts[assembly].name}")
  }

  @parts[assembly].components.push(Component { part, quantity: row.number("quantity", 1) })
  @parts[part].is_finished_good = false
}

fn Draft.part_named_in(self, row: Row, column: Str) -> PartId {
  name = row.cell(column)
  @ids.get(unicode.name_key(name))
    else fail refusal("{row.place}: \"{name}\" isn't in {parts_sheet}")
}

fn sort_top_down(parts: [Part]) -> List<PartId> {
  claim if succeeds { is_top_down(result, parts) }

  contains = graph.Graph.of_lists(parts.map(part => part.components.map(each => Int(each.part))))
  bottom_up = contains.reverse_toposort() catch cycle {
    names = cycle.nodes.map(id => parts[id].name)
    fail refusal("{assemblies_sheet}: {names[0]} contains itself: {names.join(" > ")} > {names[0]}")
  }

  top_down = bottom_up.reversed().map(id => PartId(id))
  if not checks_out(top_down, parts) { panic("the graph library sorts every node") }
  top_down
}

// The graph library doesn't claim enough to prove its answer right, so that's checked at each load.
fn checks_out(sequence: [PartId], parts: [Part]) -> Bool {
  claim if result { is_top_down(sequence, parts) }

  var places: List<Size?> = List.filled(parts.size, none)
  for at, id in sequence { places[id] = at }
  (every at, id in sequence { places[id] == at }) and every id, part in parts {
    places[id] is some(at)
      and sequence[at] == id
      and part.components.all(component => places[component.part] is some(later) and later > at)
  }
}

// `place` names the sheet and the row, for a message.
type Row { place: Text, cells: Map<Text, Text> }

fn Row.cell(self, column: Str) -> Str {
  @cells.get(column) else panic("only the columns given to read_rows are asked for")
}

fn Row.number(self, column: Str, least: Quantity) -> Int {
  claim if succeeds { result >= least }

  text = @cell(column)
  if text.to_int() is some(number) and number >= least { return number }
  fail refusal("{@place}: {column} has to be a whole number from {least} up, not \"{text}\"")
}

// Returns these columns of every row that isn't blank. Other columns are the planner's own.
fn read_rows(sheet: Str, text: Str, columns: [Str]) -> List<Row> {
  var rows = List<Row>()
  {
    var reader = csv.reader(text, separator_of(text, columns))
    headings = read_headings(edit reader)
    places = columns.map(column => place_of(column, headings, sheet))
    while next_filled_row(edit reader) {
      if reader.row.size != headings.size {
        problem = csv.ParseError { line: reader.line, kind: :wrong_cell_count }
        fail refusal("{sheet}: {problem}")
      }

      var row = Row { place: "{sheet}, row {reader.row_number}", cells: Map() }
      for at, column in columns { row.cells[column] = unicode.trim(reader.row[places[at]]) }
      rows.push(row)
    }
  } catch csv.ParseError(problem) {
    fail refusal("{sheet}: {problem}")
  }

  rows
}

// The one that splits the headings into these columns. If none does, a guess gives the best
// message.
fn separator_of(text: Str, columns: [Str]) -> csv.Separator {
  for separator in separators {
    var reader = csv.reader(text, separator)
    headings = read_headings(edit reader) catch _ { continue }
    if columns.all(column => headings.has(column)) { return separator }
  }

  csv.guess_separator(text)
}

fn read_headings(edit reader: csv.Reader) -> List<Text> {
  if next_filled_row(edit reader) { reader.row.map(name => unicode.name_key(name)) } else { [] }
}

fn next_filled_row(edit reader: csv.Reader) -> Bool {
  while reader.next() {
    if not reader.row.all(cell => cell.is_blank()) { return true }
  }

  false
}

fn place_of(column: Str, headings: [Text], sheet: Str) -> Size {
  if headings.count(heading => heading == column) > 1 {
    fail refusal("{sheet} has two columns named {column}")
  }

  headings.find(column) else fail refusal("{sheet} has no column named {column}")
}
