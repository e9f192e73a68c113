// A routing table that's fit to pack. It refuses nothing itself: loading.stet and overriding.stet
// do that before they put a route in one.
import ./routes { Ranges, Route }

// Where a route was written. `number` is a row's place in the table's file, counting from 1.
pub type Origin = row(number: Int) | command_line

pub fn Origin.spelled(self) -> Text {
  match self {
    :row(number) => "row {number}"
    :command_line => "--route"
  }
}

pub data Row { origin: Origin, route: Route }

// The rows are in the order that they were added, under their interrupt lines.
pub type Table { pub readonly ranges: Ranges, pub readonly rows: Map<u32, Row> }
  // No line has two routes, since each route is under its own line.
  claim every line, row in @rows { row.route.line == line }
  claim every _, row in @rows { @ranges.allow(row.route) }

pub fn Table.new(ranges: Ranges) -> Table {
  claim result.ranges == ranges and result.rows.is_empty()

  Table { ranges, rows: Map() }
}

// The row takes the place of any that has its line, and otherwise comes last.
pub fn Table.put(edit self, row: Row) {
  proved require @ranges.allow(row.route)
  claim @ranges == old @ranges and @rows.get(row.route.line) == row
  claim if not (old @rows).has(row.route.line) { @rows.values() == (old @rows).values() + [row] }

  @rows[row.route.line] = row
}

pub fn Table.routes(self) -> List<Route> { @rows.map((_, row) => row.route) }
