// Which lines the firmware finds in a blob. For every blob that main.stet checks or saves, it
// claims what these lemmas require of how that was made. `given` are the routes of --route.
import cursor/low_bits { number_at }
import ../format { has_route_at, is_blob_of, route_start }
import ../overriding { is_overridden }
import ../routes { Route }
import ../routing { Table }
import ../written { avoid_reserved, is_default, is_table_of, reserves }

// The line of the route at this position.
spec fn line_at(blob: [u8], index: Int) -> Int? {
  if blob.size < 15 or not (0 <= index < little_endian(blob[7..15])) { return none }
  number_at(blob, route_start(blob, index), blob[4])
}

pub proof fn reserved_line_has_no_route(
  rows: [Str],
  table: Table,
  given: [Route],
  overridden: Table,
  blob: [u8],
  line: u32,
) {
  require is_table_of(rows, table),
    avoid_reserved(rows, given),
    is_overridden(table, given, overridden),
    is_blob_of(overridden, blob)
  require any row in 1..=rows.size { reserves(rows, row, line) }
  claim every index: Int { line_at(blob, index) != Int(line) }
}

pub proof fn default_leaves_no_line_out(
  rows: [Str],
  table: Table,
  given: [Route],
  overridden: Table,
  blob: [u8],
  line: u32,
) {
  require is_table_of(rows, table),
    avoid_reserved(rows, given),
    is_overridden(table, given, overridden),
    is_blob_of(overridden, blob)
  require any row in 1..=rows.size { is_default(rows, row) }
  require overridden.ranges.lines.has(line),
    every row in 1..=rows.size { not reserves(rows, row, line) }
  claim any index: Int { line_at(blob, index) == Int(line) }

  prove overridden.entries.has(line)
  prove every index, entry in overridden.entries.values() {
    line_at(blob, index) == Int(entry.route.line)
  }
}

pub proof fn no_line_has_two_routes(table: Table, blob: [u8], one: Int, other: Int) {
  require is_blob_of(table, blob), one != other
  claim line_at(blob, one) is none or line_at(blob, one) != line_at(blob, other)
}

// A route whose line no --route names is at the same position as it is with no --route.
pub proof fn other_routes_stay(
  table: Table,
  given: [Route],
  overridden: Table,
  blob: [u8],
  index: Int,
) {
  require is_overridden(table, given, overridden), is_blob_of(overridden, blob)
  require 0 <= index < table.entries.size
  require every route in given { route.line != table.entries.values()[index].route.line }
  claim has_route_at(blob, route_start(blob, index), table.entries.values()[index].route)
}
