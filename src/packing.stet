// Packs a table into the blob that FORMAT.md describes.
import ./routes { Range }
import ./routing { Table }

const magic = "IRT1"
const trigger_width = 2

type Width = Int where 0 <= it <= 32

// The low `pending_width` bits of `pending` are waiting for the rest of their byte.
type BitWriter { bytes: List<u8>, pending: u64 = 0, pending_width: Int = 0 }

fn BitWriter.put(edit self, value: u32, width: Width) {
  require value.bit_width() <= width

  @pending |= u64(value) << @pending_width
  @pending_width += width
  while @pending_width >= 8 {
    @bytes.push(u8.wrap(@pending))
    @pending >>= 8
    @pending_width -= 8
  }
}

fn BitWriter.finish(take self) -> List<u8> {
  var bytes = take @bytes
  if @pending_width > 0 { bytes.push(u8(@pending)) }
  bytes
}

fn width_of(range: Range) -> Width { range.high.bit_width() }

pub fn pack(source: Table) -> List<u8> {
  line_width = width_of(source.ranges.lines)
  core_width = width_of(source.ranges.cores)
  priority_width = width_of(source.ranges.priorities)

  var header = concat([magic, [u8(line_width), u8(core_width), u8(priority_width)]])
  header.put_le64(u64(source.rows.size))

  var writer = BitWriter { bytes: header }
  for route in source.routes() {
    writer.put(route.line, line_width)
    writer.put(route.core, core_width)
    writer.put(route.priority, priority_width)
    writer.put(route.trigger.code, trigger_width)
  }

  writer.finish()
}
