// Packs a table into the blob that FORMAT.md describes.
part proofs/packing

import ./format
import ./routes { Range, Route }
import ./routing { Table }

const magic = "IRT1"
const trigger_width = 2

type Width = Int where 0 <= it <= 32

// The low `pending_width` bits of `pending` are waiting for the rest of their byte.
type BitWriter { bytes: List<u8>, pending: u64 = 0, pending_width: Int = 0 }
  claim 0 <= @pending_width < 8 and @pending >> @pending_width == 0

fn BitWriter.put(edit self, value: u32, width: Width) {
  require value.bit_width() <= width
  claim @bits() == (old self).bits() + bits_of(value, width) and @bytes.starts_with(old @bytes)

  proof bits_join(@pending, @pending_width, value, width)
  @pending |= u64(value) << @pending_width
  @pending_width += width
  while @pending_width >= 8 {
    invariant 0 <= @pending_width < 40 and @pending >> @pending_width == 0

    // Moving a byte out changes no bit of the stream.
    invariant @bits() == (old self).bits() + bits_of(value, width)

    proof byte_splits_off(@pending, @pending_width)
    @bytes.push(u8.wrap(@pending))
    @pending >>= 8
    @pending_width -= 8
  }
}

fn BitWriter.finish(take self) -> List<u8> {
  claim result.size == @bits().size.ceil_div(8) and result.starts_with(@bytes)
  claim bits_in(result) == @bits() + bits_of(0, 8 * result.size - @bits().size)

  var bytes = take @bytes
  if @pending_width > 0 { bytes.push(u8(@pending)) }
  bytes
}

fn width_of(range: Range) -> Width {
  claim format.is_fewest_bits(result, range.high)

  range.high.bit_width()
}

pub fn pack(table: Table) -> List<u8> {
  claim format.is_blob_of(table, result)

  line_width = width_of(table.ranges.lines)
  core_width = width_of(table.ranges.cores)
  priority_width = width_of(table.ranges.priorities)

  var header = concat([magic, [u8(line_width), u8(core_width), u8(priority_width)]])
  header.put_le64(u64(table.entries.size))

  spec header_bytes = header
  spec widths = Widths { line: line_width, core: core_width, priority: priority_width }
  var writer = BitWriter { bytes: header }
  routes = table.routes()
  for index, route in routes {
    invariant writer.bytes.starts_with(header_bytes)
    invariant writer.bits() == bits_in(header_bytes) + table_bits(widths, routes[..index])

    writer.put(route.line, line_width)
    writer.put(route.core, core_width)
    writer.put(route.priority, priority_width)
    writer.put(route.trigger.code, trigger_width)
  }

  blob = writer.finish()
  proof table_reads_back(table, blob, header_bytes, widths, routes)
  blob
}
