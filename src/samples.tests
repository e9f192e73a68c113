// Routes and tables that the tests share.
import ./routes { Range, Ranges, Route, Trigger }
import ./routing { Entry, Table }

// The first three rows of most tables in the tests.
pub const declarations = "lines 32-255\ncores 0-3\npriorities 1-7\n"

// A whole table, with the routes of examples/board.irq. It has only three cores, so a blob has room
// for a core that's out of range.
pub const board_text = """
  lines 32-255
  cores 0-2
  priorities 1-7
  32 0 7 level-high  # timer
  33 1 3 edge-rising
  255 2 1 level-low

  """

pub const board_ranges = Ranges {
  lines: Range { low: 32, high: 255 },
  cores: Range { low: 0, high: 2 },
  priorities: Range { low: 1, high: 7 },
}

pub fn route(line: u32, core: u32, priority: u32, trigger: Trigger = :level_high) -> Route {
  Route { line, core, priority, trigger }
}

// Numbers the rows from 1. The routes have to be in range, and for different lines.
pub fn table_of(routes: [Route], ranges: Ranges = board_ranges) -> Table {
  var table = Table.new(ranges)
  for index, each_route in routes {
    table.put(Entry { origin: :row(index + 1), route: each_route })
  }

  table
}

// The top of each range has any width from 0 to 32 bits, and each number is reduced to fit.
pub data AnyTable { tops: [(u32, Shift); 3], routes: List<Route> }
pub type Shift = Int where 0 <= it <= 32

pub fn AnyTable.build(self) -> Table {
  ranges = Ranges { lines: @range(0), cores: @range(1), priorities: @range(2) }
  var table = Table.new(ranges)
  for index, drawn in @routes {
    line = reduce(drawn.line, ranges.lines)
    core = reduce(drawn.core, ranges.cores)
    priority = reduce(drawn.priority, ranges.priorities)
    if table.entries.has(line) { continue }
    table.put(Entry { origin: :row(index + 1), route: route(line, core, priority, drawn.trigger) })
  }

  table
}

// Generated numbers tend to be small, so their bits are flipped to reach the wide ranges.
fn AnyTable.range(self, index: Int) -> Range {
  (bits, shift) = @tops[index]
  Range { low: 0, high: u32(u64(~bits) >> shift) }
}

fn reduce(number: u32, range: Range) -> u32 { u32(Int(number) % (Int(range.high) + 1)) }
