// Routes and tables that the tests share.
import ./routes { Range, Ranges, Route, Trigger }
import ./routing { Row, Table }

pub const board = Ranges {
  lines: Range { low: 32, high: 255 },
  cores: Range { low: 0, high: 2 },
  priorities: Range { low: 1, high: 7 },
}

pub fn route(line: u32, core: u32, priority: u32, trigger: Trigger = :level_high) -> Route {
  Route { line, core, priority, trigger }
}

// Numbers the rows from 1.
pub fn table_of(routes: [Route], ranges: Ranges = board) -> Table {
  var built = Table.new(ranges)
  for index, each_route in routes { built.add(Row { number: index + 1, route: each_route }) }
  built
}
