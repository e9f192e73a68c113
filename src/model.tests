// A slow model of a table and of --route, written from README.md and NOTES.md. It shares no logic
// with the code that it checks.
import ./routes { Field, Route }
import ./routing { Entry }
import ./samples { route }

// There are few numbers, so that rows often share lines, and some numbers are out of range.
pub type Few = u32 where it <= 9
pub type Tiny = u32 where it <= 3
pub type Lines = (Few, Few)

// A row of any kind.
pub type AnyRow =
  | comment
  | nonsense
  | declares(Field, low: Bool, high: Few)
  | routes(Few, core: Tiny, priority: Tiny)
  | spans(Lines, core: Tiny, priority: Tiny)
  | reserves(Lines)
  | defaults(core: Tiny, priority: Tiny)

pub const usual_ranges: List<AnyRow> = [
  :declares(:line, true, 8),
  :declares(:core, false, 2),
  :declares(:priority, false, 2),
]

fn spelled_span(ends: Lines) -> Text { "{min(ends.0, ends.1)}-{max(ends.0, ends.1)}" }

fn AnyRow.spelled(self) -> Text {
  match self {
    :comment => "# 0 0 0 level-low"
    :nonsense => "0 0 0 low"
    :declares(field, low, high) => "{field.plural} {spelled_span((if low { 1 } else { 0 }, high))}"
    :routes(line, core, priority) => "{line} {core} {priority} level-low"
    :spans(lines, core, priority) => "{spelled_span(lines)} {core} {priority} level-low"
    :reserves((one, other)) if one == other => "reserved {one}"
    :reserves(lines) => "reserved {spelled_span(lines)}"
    :defaults(core, priority) => "default {core} {priority} level-low"
  }
}

pub fn spelled_table(rows: [AnyRow]) -> Text { rows.map(row => row.spelled()).join("\n") }

// The model holds every range as a list of its numbers, and tries each against each row.
fn numbers_in(ends: Lines) -> List<u32> {
  List.filled_by(10, n => u32(n)).filter(n => min(ends.0, ends.1) <= n <= max(ends.0, ends.1))
}

fn AnyRow.numbers(self, field: Field) -> List<u32> {
  match (self, field) {
    (:routes(line, _, _), :line) => [line]
    (:spans(lines, _, _) | :reserves(lines), :line) => numbers_in(lines)
    (:routes(_, core, _) | :spans(_, core, _) | :defaults(core, _), :core) => [core]
    (:routes(_, _, level) | :spans(_, _, level) | :defaults(_, level), :priority) => [level]
    else => []
  }
}

fn AnyRow.listed(self) -> List<u32> {
  if self is :reserves(_) { [] } else { @numbers(:line) }
}

fn AnyRow.reserved(self) -> List<u32> {
  if self is :reserves(_) { @numbers(:line) } else { [] }
}

fn model_declared(rows: [AnyRow], field: Field) -> List<u32> {
  for row in rows {
    if row is :declares(declared, low, high) and declared == field {
      return numbers_in((if low { 1 } else { 0 }, high))
    }
  }

  []
}

fn model_fault(rows: [AnyRow], index: Int) -> Text? {
  row = rows[index]
  above = rows[..index]
  if row is :nonsense {
    return "trigger `low` isn't one of edge-rising, edge-falling, level-high, level-low"
  }

  if row is :declares(field, _, _) {
    first = try above.find_where(other => other is :declares(same, _, _) and same == field)
    return "the range of {field.plural} is already declared in row {first + 1}"
  }

  if row is :defaults(_, _) and above.find_where(other => other is :defaults(_, _)) is some(first) {
    return "the default is already given in row {first + 1}"
  }

  if Field.all.any(field => model_declared(rows, field).is_empty()) { return none }
  for field in Field.all {
    allowed = model_declared(rows, field)
    for number in row.numbers(field) {
      if allowed.has(number) { continue }
      range = "{allowed[0]}-{allowed[allowed.size - 1]}"
      return "{field.name} {number} is outside the declared range {range}"
    }
  }

  for line in row.listed() {
    first = rows.find_where(other => other.reserved().has(line)) else continue
    return "line {line} is reserved in row {first + 1}"
  }

  for line in row.listed() {
    first = above.find_where(other => other.listed().has(line)) else continue
    return "line {line} is already listed in row {first + 1}"
  }

  none
}

pub fn model_faults(rows: [AnyRow]) -> List<Text> {
  var faults = List<Text>()
  for index in 0..rows.size {
    if model_fault(rows, index) is some(fault) { faults.push("row {index + 1}: {fault}") }
  }

  for field in Field.all {
    if model_declared(rows, field).is_empty() {
      faults.push("a row `{field.plural} LOW-HIGH` has to declare the {field.plural}")
    }
  }

  faults
}

pub fn without_bad_rows(all: [AnyRow]) -> List<AnyRow> {
  List.filled_by(all.size, at => if model_fault(all, at) is none { all[at] } else { :comment })
}

pub fn model_entries(rows: [AnyRow]) -> List<Entry> {
  var listed = List<(Int, u32)>()
  for index, row in rows {
    for line in row.listed() { listed.push((index, line)) }
  }

  if rows.find_where(row => row is :defaults(_, _)) is some(index) {
    for line in model_declared(rows, :line) {
      if not rows.any(row => row.numbers(:line).has(line)) { listed.push((index, line)) }
    }
  }

  listed.map(((index, line)) => Entry {
    origin: :row(index + 1),
    route: route(
      line,
      rows[index].numbers(:core)[0],
      rows[index].numbers(:priority)[0],
      :level_low,
    ),
  })
}

pub fn model_route_fault(rows: [AnyRow], given: Route) -> Text? {
  for (field, number) in [
    (Field.line, given.line),
    (Field.core, given.core),
    (Field.priority, given.priority),
  ] {
    allowed = model_declared(rows, field)
    if allowed.has(number) { continue }
    range = "{allowed[0]}-{allowed[allowed.size - 1]}"
    return "{field.name} {number} is outside the declared range {range}"
  }

  first = try rows.find_where(row => row.reserved().has(given.line))
  "line {given.line} is reserved in row {first + 1}"
}

pub fn model_overridden(rows: [AnyRow], given: [Route]) -> List<Entry> {
  var entries = model_entries(rows)
  for one in given {
    entry = Entry { origin: :command_line, route: one }
    if entries.find_where(other => other.route.line == one.line) is some(at) {
      entries[at] = entry
    } else {
      entries.push(entry)
    }
  }

  entries
}
