import ./routes { Ranges, Trigger }
import ./samples { AnyTable, route, table_of }

test "a blob that was worked out by hand" {
  // With 8 + 2 + 3 + 2 bits each, the first route is 0b10_111_00_00100000, and the second is
  // 0b01_001_10_11111111.
  blob = pack(table_of([route(32, 0, 7, :level_high), route(255, 2, 1, :edge_falling)]))
  expect blob[..15] == concat(["IRT1", [8, 2, 3], [2, 0, 0, 0, 0, 0, 0, 0]])
  expect blob[15..] == [0b0010_0000, 0b1101_1100, 0b0111_1111, 0b0001_0011]
}

test "a table with no routes is just a header" { expect pack(table_of([])).size == 15 }

test "a field that can only be 0 takes no bits" {
  zero = Range { low: 0, high: 0 }
  ranges = Ranges { lines: zero, cores: zero, priorities: zero }
  expect pack(table_of([route(0, 0, 0, :level_low)], ranges))
    == concat(["IRT1", [0, 0, 0], [1, 0, 0, 0, 0, 0, 0, 0], [3]])
}

// The model follows FORMAT.md a bit at a time.
fn model_pack(table: Table) -> List<u8> {
  lines = model_width(table.ranges.lines.high)
  cores = model_width(table.ranges.cores.high)
  priorities = model_width(table.ranges.priorities.high)

  var fields: List<(Int, Int)> = [(0x49, 8), (0x52, 8), (0x54, 8), (0x31, 8)]
  fields.extend([(lines, 8), (cores, 8), (priorities, 8), (table.entries.size, 64)])
  for _, entry in table.entries {
    fields.push((Int(entry.route.line), lines))
    fields.push((Int(entry.route.core), cores))
    fields.push((Int(entry.route.priority), priorities))
    fields.push((model_code(entry.route.trigger), 2))
  }

  bits = fields.flat_map(((value, width)) => List.filled_by(width, at => (value >> at) & 1))
  var bytes = List.filled(bits.size.ceil_div(8), u8(0))
  for at, bit in bits { bytes[at / 8] += u8(bit << (at % 8)) }
  bytes
}

fn model_width(high: u32) -> Int {
  var width = 0
  while 2.pow(width) <= high { width += 1 }
  width
}

table model_code(trigger: Trigger) -> Int {
  :edge_rising  => 0
  :edge_falling => 1
  :level_high   => 2
  :level_low    => 3
}

test "any table is packed as the model packs it" (drawn: AnyTable) {
  table = drawn.build()
  expect pack(table) == model_pack(table)
}
