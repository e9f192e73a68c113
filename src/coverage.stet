// Which lines the firmware finds in a blob. main.stet claims both of the `require`s below of every
// blob that it checks or saves.
import cursor/low_bits { number_at }
import ./format { is_blob_of, route_start }
import ./routing { Table }
import ./written { is_default, is_table_of, reserves }

// The line of the route at this position.
spec fn line_at(blob: [u8], index: Int) -> Int? {
  if blob.size < 15 or not (0 <= index < little_endian(blob[7..15])) { return none }
  number_at(blob, route_start(blob, index), blob[4])
}

pub proof fn reserved_line_has_no_route(lines: [Str], source: Table, blob: [u8], line: u32) {
  require is_table_of(lines, source), is_blob_of(source, blob)
  require any row in 1..=lines.size { reserves(lines, row, line) }
  claim every index: Int { line_at(blob, index) != Int(line) }
}

pub proof fn default_leaves_no_line_out(lines: [Str], source: Table, blob: [u8], line: u32) {
  require is_table_of(lines, source), is_blob_of(source, blob)
  require any row in 1..=lines.size { is_default(lines, row) }
  require source.ranges.lines.has(line),
    every row in 1..=lines.size { not reserves(lines, row, line) }
  claim any index: Int { line_at(blob, index) == Int(line) }

  prove source.rows.has(line)
  prove every index, row in source.rows.values() { line_at(blob, index) == Int(row.route.line) }
}

pub proof fn no_line_has_two_routes(source: Table, blob: [u8], one: Int, other: Int) {
  require is_blob_of(source, blob), one != other
  claim line_at(blob, one) is none or line_at(blob, one) != line_at(blob, other)
}
