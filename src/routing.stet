// A routing table that's fit to pack. Only `add` and `put` can put a row in one.
import ./routes { Field, Range, Ranges, Route }

// Where a route was written. `number` is a row's place in the table's file, counting from 1.
pub type Origin = row(number: Int) | command_line

pub fn Origin.spelled(self) -> Text {
  match self {
    :row(number) => "row {number}"
    :command_line => "--route"
  }
}

pub data Row { origin: Origin, route: Route }

// The rows are in the order that they were added, under their interrupt lines.
pub type Table { pub readonly ranges: Ranges, pub readonly rows: Map<u32, Row> }
  // No line has two routes, since each route is under its own line.
  claim every line, row in @rows { row.route.line == line }
  claim every _, row in @rows { @ranges.allow(row.route) }

pub type Refusal =
  | out_of_range(field: Field, number: u32, allowed: Range)
  | listed_twice(first: Row)

pub fn Table.new(ranges: Ranges) -> Table {
  claim result.ranges == ranges and result.rows.is_empty()

  Table { ranges, rows: Map() }
}

pub fn Table.add(edit self, row: Row) fails Refusal {
  claim succeeds == (@ranges.allow(row.route) and not (old @rows).has(row.route.line))
  claim if succeeds { @rows.values() == (old @rows).values() + [row] }
  claim if fails { identical(self, old self) }
  claim @ranges == old @ranges
  claim if fails :listed_twice(first) { @rows.get(row.route.line) == first }
  claim if fails :out_of_range(field, number, allowed) {
    number == row.route.number(field)
      and allowed == @ranges.range(field)
      and not allowed.has(number)
  }

  check_ranges(row.route, @ranges)
  if @rows.get(row.route.line) is some(first) { fail Refusal.listed_twice(first) }
  @rows[row.route.line] = row
}

// The row takes the place of any that has its line, and otherwise comes last.
pub fn Table.put(edit self, row: Row) fails Refusal {
  claim succeeds == @ranges.allow(row.route)

  check_ranges(row.route, @ranges)
  @rows[row.route.line] = row
}

fn check_ranges(route: Route, ranges: Ranges) fails Refusal {
  for field in Field.all {
    number = route.number(field)
    allowed = ranges.range(field)
    if not allowed.has(number) { fail Refusal.out_of_range(field, number, allowed) }
  }
}

pub fn Table.routes(self) -> List<Route> { @rows.map((_, row) => row.route) }
