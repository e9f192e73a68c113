// Why a blob follows FORMAT.md. The writer appends to a list of bits, and these lemmas show that
// a reader finds the same numbers in the bytes.
part of packing

import cursor/low_bits { bit_at, number_at }

// The low bits of a number, with the lowest first.
spec fn bits_of(value: u64, width: Int) -> [Bool] {
  claim result.size == max(width, 0)
  claim every at in 0..width { result[at] == has_bit(value, at) }

  range_list(0, width).map(at => has_bit(value, at))
}

spec fn bits_in(bytes: [u8]) -> [Bool] {
  claim result.size == 8 * bytes.size

  last = bytes.last() else return []
  bits_in(bytes[..bytes.size - 1]) + bits_of(last, 8)
}

spec fn BitWriter.bits(self) -> [Bool] { bits_in(@bytes) + bits_of(@pending, @pending_width) }

spec data Widths { line: Width, core: Width, priority: Width }

spec fn Widths.total(self) -> Int { @line + @core + @priority + trigger_width }

spec fn Widths.are_in(self, blob: [u8]) -> Bool {
  blob.size >= 15 and blob[4] == @line and blob[5] == @core and blob[6] == @priority
}

spec fn Widths.fit(self, route: Route) -> Bool {
  route.line < 1 << @line and route.core < 1 << @core and route.priority < 1 << @priority
}

spec fn route_bits(widths: Widths, route: Route) -> [Bool] {
  claim result.size == widths.total()

  bits_of(route.line, widths.line)
    + bits_of(route.core, widths.core)
    + bits_of(route.priority, widths.priority)
    + bits_of(route.trigger.code, trigger_width)
}

spec fn table_bits(widths: Widths, routes: [Route]) -> [Bool] {
  claim result.size == routes.size * widths.total()

  last = routes.last() else return []
  table_bits(widths, routes[..routes.size - 1]) + route_bits(widths, last)
}

proof fn bits_join(low: u64, low_width: Int, high: u32, high_width: Width) {
  require 0 <= low_width < 8, low >> low_width == 0, u64(high) >> high_width == 0

  spec joined = low | (u64(high) <<% low_width)
  claim joined >> (low_width + high_width) == 0
  claim bits_of(joined, low_width + high_width)
    == bits_of(low, low_width) + bits_of(high, high_width)
}

proof fn byte_splits_off(word: u64, width: Int) {
  require 8 <= width < 64
  claim bits_of(word, width) == bits_of(u8.wrap(word), 8) + bits_of(word >> 8, width - 8)
}

proof fn bit_reads_back(bytes: [u8], at: Int) {
  require 0 <= at < 8 * bytes.size
  claim bit_at(bytes, at) == Int(bits_in(bytes)[at])

  if at < 8 * (bytes.size - 1) { bit_reads_back(bytes[..bytes.size - 1], at) }
}

proof fn field_reads_back(bytes: [u8], start: Int, value: u32, width: Width) {
  require 0 <= start, start + width <= 8 * bytes.size, value < 1 << width
  require bits_in(bytes)[start..start + width] == bits_of(value, width)
  claim number_at(bytes, start, width) == value

  prove every at in 0..width { bit_at(bytes, start + at) == Int(has_bit(value, at)) } by {
    bit_reads_back(bytes, start + at)
  }

  low_bits.field_is_number(value, bytes, start, 0, width)
}

proof fn route_reads_back(blob: [u8], start: Int, widths: Widths, route: Route) {
  require widths.are_in(blob),
    widths.fit(route),
    0 <= start,
    start + widths.total() <= 8 * blob.size
  require bits_in(blob)[start..start + widths.total()] == route_bits(widths, route)
  claim format.has_route_at(blob, start, route)

  field_reads_back(blob, start, route.line, widths.line)
  field_reads_back(blob, start + widths.line, route.core, widths.core)
  field_reads_back(blob, start + widths.line + widths.core, route.priority, widths.priority)
  field_reads_back(blob, start + widths.total() - trigger_width, route.trigger.code, trigger_width)
}

proof fn routes_read_back(blob: [u8], widths: Widths, routes: [Route]) {
  require widths.are_in(blob), every route in routes { widths.fit(route) }
  require table_bits(widths, routes).is_prefix_of(bits_in(blob)[8 * 15..])
  claim every index, route in routes {
    format.has_route_at(blob, format.route_start(blob, index), route)
  }

  if routes.last() is some(last) {
    routes_read_back(blob, widths, routes[..routes.size - 1])
    route_reads_back(blob, 8 * 15 + (routes.size - 1) * widths.total(), widths, last)
  }
}

proof fn table_reads_back(table: Table, blob: [u8], header: [u8], widths: Widths, routes: [Route]) {
  require header.size == 15, format.has_header_of(table, header), widths.are_in(header)
  require routes == table.entries.values().map(entry => entry.route), blob.starts_with(header)

  spec written = bits_in(header) + table_bits(widths, routes)
  spec padding = 8 * blob.size - written.size

  require 0 <= padding < 8, bits_in(blob) == written + bits_of(0, padding)

  claim format.is_blob_of(table, blob)

  routes_read_back(blob, widths, routes)
  field_reads_back(blob, written.size, 0, padding)
}
