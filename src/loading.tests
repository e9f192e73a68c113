import unicode
import ./messages
import ./overriding
import ./routes { Route, Trigger }
import ./samples { declarations, route }

test "rows are numbered as an editor numbers the file's lines" {
  ending = each("\n", "\r\n")
  text = "\u{feff}{declarations}\n# UART\n40 1 5 level-high\n33 0 1 level-low".replace("\n", ending)
  loaded = load(text).routed
  expect loaded.ranges == Ranges {
    lines: Range { low: 32, high: 255 },
    cores: Range { low: 0, high: 3 },
    priorities: Range { low: 1, high: 7 },
  }

  expect loaded.rows.values() == [
    Row { origin: :row(6), route: route(40, 1, 5) },
    Row { origin: :row(7), route: route(33, 0, 1, :level_low) },
  ]
}

// This goes by Unicode's tables, and not by the parser's list.
fn may_end_a_line(c: Char) -> Bool {
  c.is_space() and c != '\t' and unicode.category(c) is not :space_separator
}

test "no character that may end a line hides a route, and a comment may hold any other" {
  for code in 0..=0xffff {
    c = Char.of(u32(code)) else continue
    text = "{declarations}32 0 1 level-low # timer{c}33 0 1 level-low"
    count = some(load(text).routed.rows.size) catch _ { none }
    expected: Int? = if c == '\n' { 2 } else if may_end_a_line(c) { none } else { 1 }
    expect (code, count) == (code, expected)
  }
}

test "a table may have no routes" { expect load(declarations).routed.rows.is_empty() }

test "a range applies to the routes above it too" {
  expect load("40 4 5 level-high\n{declarations}") fails Rejected {
    problems: [:refused(1, :out_of_range(:core, 4, _))],
  }
}

test "each range has to be declared, and only once" {
  expect load("") fails Rejected {
    problems: [:undeclared(:line), :undeclared(:core), :undeclared(:priority)],
  }

  expect load("lines 0-9\npriorities 0-9\n1 0 0 level-low") fails Rejected {
    problems: [:undeclared(:core)],
  }

  expect load("{declarations}cores 0-9") fails Rejected { problems: [:declared_twice(4, :core, 2)] }
}

test "every bad row is reported, in order" {
  text = "{declarations}32 0 1 level-low\n0x20 1 1 level-low\nnonsense\n33 0 8 level-low"
  expect load(text) fails Rejected {
    problems: [
      :refused(5, :listed_twice(Row { origin: :row(4), .. })),
      :unreadable(6, :bad_shape),
      :refused(7, :out_of_range(:priority, 8, _)),
    ],
  }
}

// There are few numbers, so that lines often repeat, and some are out of range.
type Few = u32 where it <= 9

test "a table is accepted, with all its routes, exactly when it keeps the rules" (
  written: List<(Few, Few, Few, Trigger)>,
) {
  var text = "lines 0-8\ncores 0-7\npriorities 1-9\n", listed = List<Route>()
  for (line, core, priority, trigger) in written {
    text.add("{line} {core} {priority} {trigger.word}\n")
    listed.push(Route { line, core, priority, trigger })

    is_in_range = listed.all(one => one.line <= 8 and one.core <= 7 and one.priority >= 1)
    is_unique = listed.all(one => listed.count(other => other.line == one.line) == 1)
    if is_in_range and is_unique {
      expect load(text).routed.routes() == listed
    } else {
      expect load(text) fails Rejected { .. }
    }
  }
}

test "a line that's listed again is reported, even if its first row is out of range" {
  expect load("{declarations}32 4 1 level-low\n32 0 1 level-low") fails Rejected {
    problems: [
      :refused(4, :out_of_range(:core, 4, _)),
      :refused(5, :listed_twice(Row { origin: :row(4), .. })),
    ],
  }
}

test "a span routes each of its lines, where it's written" {
  expect load(
    "{declarations}50 0 1 level-high\n40-41 1 3 level-high\n33-33 2 1 level-high"
  ).routed.rows.values()
    == [
      Row { origin: :row(4), route: route(50, 0, 1) },
      Row { origin: :row(5), route: route(40, 1, 3) },
      Row { origin: :row(5), route: route(41, 1, 3) },
      Row { origin: :row(6), route: route(33, 2, 1) },
    ]
}

test "a span is refused for its lowest line that's out of range" {
  (span, line) = each(("30-300", u32(30)), ("255-256", u32(256)), ("300-400", u32(300)))
  expect load("{declarations}{span} 9 9 level-low") fails Rejected {
    problems: [:refused(4, :out_of_range(:line, line, Range { low: 32, high: 255 }))],
  }
}

const widest = "lines 0-0xffffffff\ncores 0-0\npriorities 0-0\n"

test "a span of one line counts toward the limit, and the widest is refused at once" {
  spans =
    each("0-999999 0 0 level-low\n1000000-1000000 0 0 level-low", "0-0xffffffff 0 0 level-low")
  expect load(widest + spans) fails Rejected { problems: [:too_many_routes] }
}

test "only a table that's otherwise good has too many routes" {
  expect load("{widest}0-0xffffffff 0 0 level-low\nnonsense") fails Rejected {
    problems: [:unreadable(5, _)],
  }
}

test "reserved rows may overlap, but have to be in range" {
  expect load("{declarations}reserved 32-255\nreserved 40\nreserved 40").routed.rows.is_empty()
  expect load("{declarations}reserved 250-300\n251 0 1 level-low\nreserved 31") fails Rejected {
    problems: [
      :refused(4, :out_of_range(:line, 256, _)),
      :reserved(5, 251, 4),
      :refused(6, :out_of_range(:line, 31, _)),
    ],
  }
}

// A row of any kind. There are few lines, so that rows often share them.
type Tiny = u32 where it <= 3
type Lines = (Few, Few)

type AnyRow =
  | comment
  | nonsense
  | declares(Field, low: Bool, high: Few)
  | routes(Few, core: Tiny, priority: Tiny)
  | spans(Lines, core: Tiny, priority: Tiny)
  | reserves(Lines)
  | defaults(core: Tiny, priority: Tiny)

fn spelled_span(ends: Lines) -> Text { "{min(ends.0, ends.1)}-{max(ends.0, ends.1)}" }

fn AnyRow.spelled(self) -> Text {
  match self {
    :comment => "# 0 0 0 level-low"
    :nonsense => "0 0 0 low"
    :declares(field, low, high) => "{field.plural} {spelled_span((if low { 1 } else { 0 }, high))}"
    :routes(line, core, priority) => "{line} {core} {priority} level-low"
    :spans(lines, core, priority) => "{spelled_span(lines)} {core} {priority} level-low"
    :reserves((one, other)) if one == other => "reserved {one}"
    :reserves(lines) => "reserved {spelled_span(lines)}"
    :defaults(core, priority) => "default {core} {priority} level-low"
  }
}

fn spelled_table(rows: [AnyRow]) -> Text { rows.map(row => row.spelled()).join("\n") }

// The model holds every range as a list of its numbers, and tries each against each row.
fn numbers_in(ends: Lines) -> List<u32> {
  List.filled_by(10, n => u32(n)).filter(n => min(ends.0, ends.1) <= n <= max(ends.0, ends.1))
}

fn AnyRow.numbers(self, field: Field) -> List<u32> {
  match (self, field) {
    (:routes(line, _, _), :line) => [line]
    (:spans(lines, _, _) | :reserves(lines), :line) => numbers_in(lines)
    (:routes(_, core, _) | :spans(_, core, _) | :defaults(core, _), :core) => [core]
    (:routes(_, _, level) | :spans(_, _, level) | :defaults(_, level), :priority) => [level]
    else => []
  }
}

fn AnyRow.listed(self) -> List<u32> {
  if self is :reserves(_) { [] } else { @numbers(:line) }
}

fn AnyRow.reserved(self) -> List<u32> {
  if self is :reserves(_) { @numbers(:line) } else { [] }
}

fn model_declared(rows: [AnyRow], field: Field) -> List<u32> {
  for row in rows {
    if row is :declares(declared, low, high) and declared == field {
      return numbers_in((if low { 1 } else { 0 }, high))
    }
  }

  []
}

fn model_fault(rows: [AnyRow], index: Int) -> Text? {
  row = rows[index]
  above = rows[..index]
  if row is :nonsense {
    return "trigger `low` isn't one of edge-rising, edge-falling, level-high, level-low"
  }

  if row is :declares(field, _, _) {
    first = try above.find_where(other => other is :declares(same, _, _) and same == field)
    return "the range of {field.plural} is already declared in row {first + 1}"
  }

  if row is :defaults(_, _) and above.find_where(other => other is :defaults(_, _)) is some(first) {
    return "the default is already given in row {first + 1}"
  }

  if Field.all.any(field => model_declared(rows, field).is_empty()) { return none }
  for field in Field.all {
    allowed = model_declared(rows, field)
    for number in row.numbers(field) {
      if allowed.has(number) { continue }
      range = "{allowed[0]}-{allowed[allowed.size - 1]}"
      return "{field.name} {number} is outside the declared range {range}"
    }
  }

  for line in row.listed() {
    first = rows.find_where(other => other.reserved().has(line)) else continue
    return "line {line} is reserved in row {first + 1}"
  }

  for line in row.listed() {
    first = above.find_where(other => other.listed().has(line)) else continue
    return "line {line} is already listed in row {first + 1}"
  }

  none
}

fn model_faults(rows: [AnyRow]) -> List<Text> {
  var faults = List<Text>()
  for index in 0..rows.size {
    if model_fault(rows, index) is some(fault) { faults.push("row {index + 1}: {fault}") }
  }

  for field in Field.all {
    if model_declared(rows, field).is_empty() {
      faults.push("a row `{field.plural} LOW-HIGH` has to declare the {field.plural}")
    }
  }

  faults
}

fn model_rows(rows: [AnyRow]) -> List<Row> {
  var routed = List<(Int, u32)>()
  for index, row in rows {
    for line in row.listed() { routed.push((index, line)) }
  }

  if rows.find_where(row => row is :defaults(_, _)) is some(index) {
    for line in model_declared(rows, :line) {
      if not rows.any(row => row.numbers(:line).has(line)) { routed.push((index, line)) }
    }
  }

  routed.map(((index, line)) => Row {
    origin: :row(index + 1),
    route: route(
      line,
      rows[index].numbers(:core)[0],
      rows[index].numbers(:priority)[0],
      :level_low,
    ),
  })
}

fn reported_faults(text: Str) -> List<Text> {
  _ = load(text) catch rejected { return rejected.problems.map(messages.describe_problem) }
  []
}

const usual_ranges: List<AnyRow> = [
  :declares(:line, true, 8),
  :declares(:core, false, 2),
  :declares(:priority, false, 2),
]

test "the rows that are reported are those at fault, once each and in order" (drawn: List<AnyRow>) {
  rows = each(drawn, drawn + usual_ranges, usual_ranges + drawn)
  expect reported_faults(spelled_table(rows)) == model_faults(rows)
}

fn without_bad_rows(all: [AnyRow]) -> List<AnyRow> {
  List.filled_by(all.size, at => if model_fault(all, at) is none { all[at] } else { :comment })
}

test "without its bad rows, a table has the model's routes in order" (drawn: List<AnyRow>) {
  rows = without_bad_rows(each(drawn + usual_ranges, usual_ranges + drawn))
  expect load(spelled_table(rows)).routed.rows.values() == model_rows(rows)
}

test "an accepted table keeps its reserved rows, in written order" {
  expect load("reserved 50-59\n{declarations}40 0 1 level-low\nreserved 33").reservations == [
    Reservation { row: 1, lines: Range { low: 50, high: 59 } },
    Reservation { row: 6, lines: Range.single(33) },
  ]
}

fn model_route_fault(rows: [AnyRow], given: Route) -> Text? {
  for (field, number) in [
    (Field.line, given.line),
    (Field.core, given.core),
    (Field.priority, given.priority),
  ] {
    allowed = model_declared(rows, field)
    if allowed.has(number) { continue }
    range = "{allowed[0]}-{allowed[allowed.size - 1]}"
    return "{field.name} {number} is outside the declared range {range}"
  }

  first = try rows.find_where(row => row.reserved().has(given.line))
  "line {given.line} is reserved in row {first + 1}"
}

fn model_overridden(rows: [AnyRow], given: [Route]) -> List<Row> {
  var routed = model_rows(rows)
  for one in given {
    row = Row { origin: :command_line, route: one }
    if routed.find_where(other => other.route.line == one.line) is some(at) {
      routed[at] = row
    } else {
      routed.push(row)
    }
  }

  routed
}

test "each --route is refused as the model says, or takes the model's place" (
  drawn: List<AnyRow>,
  tried: List<(Few, Tiny, Tiny, Trigger)>,
) {
  rows = without_bad_rows(usual_ranges + drawn)
  loaded = load(spelled_table(rows))
  var given = List<Route>()
  for (line, core, priority, trigger) in tried {
    if given.any(earlier => earlier.line == line) { continue }
    next = Route { line, core, priority, trigger }
    routed = overriding.apply(loaded, given + [next]) catch unusable {
      fault = model_route_fault(rows, next) else panic("a good route was refused")
      expect messages.describe_unusable(unusable) == "--route `{next.spelled()}`: {fault}"
      continue
    }

    expect model_route_fault(rows, next) is none
    given.push(next)
    expect routed.rows.values() == model_overridden(rows, given)
  }
}
