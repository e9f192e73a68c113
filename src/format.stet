// FORMAT.md, from the side of whoever reads a blob. It shares no code with the packer or the Rust
// decoder, and what it means by a field of bits is the library's definition.
import cursor/low_bits { number_at }
import ./routes { Route, Trigger }
import ./routing { Table }

// A reader that follows FORMAT.md finds the table's routes in the blob, and nothing else.
pub spec fn is_blob_of(table: Table, blob: [u8]) -> Bool {
  if not has_header_of(table, blob) { return false }
  end = route_start(blob, table.entries.size)
  (every index, entry in table.entries.values() {
    has_route_at(blob, route_start(blob, index), entry.route)
  })
    and blob.size == end.ceil_div(8)
    and number_at(blob, end, 8 * blob.size - end) == 0
}

pub spec fn has_header_of(table: Table, blob: [u8]) -> Bool {
  blob.size >= 15
    and blob[..4] == "IRT1"
    and is_fewest_bits(blob[4], table.ranges.lines.high)
    and is_fewest_bits(blob[5], table.ranges.cores.high)
    and is_fewest_bits(blob[6], table.ranges.priorities.high)
    and little_endian(blob[7..15]) == table.entries.size
}

pub spec fn is_fewest_bits(width: Int, top: Int) -> Bool {
  0 <= width <= 32 and top < 1 << width and (width == 0 or top >= 1 << (width - 1))
}

// Positions count bits from the start of the blob.
pub spec fn route_start(blob: [u8], index: Int) -> Int {
  require blob.size >= 15

  8 * 15 + index * (blob[4] + blob[5] + blob[6] + 2)
}

pub spec fn has_route_at(blob: [u8], start: Int, route: Route) -> Bool {
  require blob.size >= 15

  number_at(blob, start, blob[4]) == route.line
    and number_at(blob, start + blob[4], blob[5]) == route.core
    and number_at(blob, start + blob[4] + blob[5], blob[6]) == route.priority
    and number_at(blob, start + blob[4] + blob[5] + blob[6], 2) == code_of(route.trigger)
}

spec fn code_of(trigger: Trigger) -> Int {
  match trigger {
    :edge_rising => 0
    :edge_falling => 1
    :level_high => 2
    :level_low => 3
  }
}
