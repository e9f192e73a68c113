// A routing table that's fit to pack. It refuses nothing itself: loading.stet and overriding.stet
// do that before they put a route in one.
import ./routes { Ranges, Route }

// Where a route was written. `number` is a row's place in the table's file, counting from 1.
pub type Origin = row(number: Int) | command_line

pub fn Origin.spelled(self) -> Text {
  match self {
    :row(number) => "row {number}"
    :command_line => "--route"
  }
}

// One route of a table. A span or the default gives many, and a --route gives one.
pub data Entry { origin: Origin, route: Route }

// The entries are in the order that they were added, under their lines.
pub type Table { pub readonly ranges: Ranges, pub readonly entries: Map<u32, Entry> }
  // No line has two routes, since each route is under its own line.
  claim every line, entry in @entries { entry.route.line == line }
  claim every _, entry in @entries { @ranges.allow(entry.route) }

pub fn Table.new(ranges: Ranges) -> Table {
  claim result.ranges == ranges and result.entries.is_empty()

  Table { ranges, entries: Map() }
}

// The entry takes the place of any that has its line, and otherwise comes last.
pub fn Table.put(edit self, entry: Entry) {
  proved require @ranges.allow(entry.route)
  claim @ranges == old @ranges and @entries.get(entry.route.line) == entry
  claim if not (old @entries).has(entry.route.line) {
    @entries.values() == (old @entries).values() + [entry]
  }

  @entries[entry.route.line] = entry
}

pub fn Table.routes(self) -> List<Route> { @entries.map((_, entry) => entry.route) }
