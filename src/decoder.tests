// These tests call the real Rust code.
import sim
import ./packing { pack }
import ./routes { Field, Range, Trigger }
import ./samples { AnyTable, board_ranges, route, table_of }

test "one decoder recovers any tables, one after another" (first: AnyTable, second: AnyTable) {
  var decoder = Decoder.new()
  for table in [first.build(), second.build()] {
    expect decoder.decode(pack(table), table.ranges) == table.routes().map(one => some(one))
  }
}

test "a route outside the ranges is stopped as it comes back, and the next still arrives" {
  wide = Range { low: 0, high: 1000 }
  stray = each(route(31, 0, 1), route(256, 0, 1), route(32, 3, 1), route(32, 0, 0), route(32, 0, 8))
  table = table_of([stray, route(40, 0, 1)], Ranges { lines: wide, cores: wide, priorities: wide })

  sim.allow_panics(1)
  var decoder = Decoder.new()
  expect decoder.decode(pack(table), board_ranges) == [none, some(route(40, 0, 1))]
}

test "a count of more routes than the blob has bits isn't believed" {
  Firmware.feed.answer_next(1 << 40)
  var decoder = Decoder.new()
  expect decoder.decode(pack(table_of([])), board_ranges) fails Undecoded.impossible_count(_)
}

fn refusal(blob: [u8]) -> Text? {
  var decoder = Decoder.new()
  _ = decoder.decode(blob, board_ranges) catch :refused(reason) { return reason }
  none
}

fn with_byte(take blob: List<u8>, at: Int, byte: u8) -> List<u8> {
  blob[at] = byte
  blob
}

test "a blob of the wrong shape is refused" {
  blob = pack(table_of([route(40, 0, 1)]))
  wrong_size = "its size doesn't match its count of routes"
  expect refusal(blob[..14]) == "the header is cut short"
  expect refusal(with_byte(blob, 3, '2')) == "it doesn't begin with IRT1"
  expect refusal(with_byte(blob, each(4..7), 33)) == "a field is wider than 32 bits"
  expect refusal(with_byte(blob, 14, 0xff)) == wrong_size
  expect refusal(blob[..16]) == wrong_size
  expect refusal(blob + [0]) == wrong_size
  expect refusal(with_byte(blob, 16, 0x80)) == "the bits after the last route aren't zero"
}

// The packer is proved to follow FORMAT.md, so this holds the decoder to it. Generated routes
// seldom set the high bits of a field.
test "every bit of every field comes back, at every width" {
  width = each(0..=32)
  wide_field = each(Field.all)
  top = u32((1 << width) - 1)
  wide = Range { low: 0, high: top }
  narrow = Range { low: 0, high: 63 }
  ranges = Ranges {
    lines: if wide_field is :line { wide } else { narrow },
    cores: if wide_field is :core { wide } else { narrow },
    priorities: if wide_field is :priority { wide } else { narrow },
  }

  var numbers = List.filled_by(width, bit => u32(1 << bit))
  for extreme in [0, top] { numbers.push_unique(extreme) }

  var written = List<Route>()
  for index, number in numbers {
    var fields = [u32(index); 3]
    fields[Int(wide_field)] = number
    written.push(route(fields[0], fields[1], fields[2], Trigger.all[index % 4]))
  }

  var decoder = Decoder.new()
  expect decoder.decode(pack(table_of(written, ranges)), ranges) == written.map(one => some(one))
}

test "a decoder can be fed again after it has refused a blob" {
  first = pack(table_of([route(40, 0, 1), route(41, 0, 1)]))
  var decoder = Decoder.new()
  expect decoder.decode(first, board_ranges).size == 2
  expect decoder.decode(first[..16], board_ranges) fails Undecoded.refused(_)
  expect decoder.decode(pack(table_of([route(50, 2, 7)])), board_ranges) == [some(route(50, 2, 7))]
}
