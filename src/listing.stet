// Spells a table out for --list, as a table that has a row for each route.
import io
import ./routes { Field, Ranges }
import ./routing { Row, Table }

// The three declarations, and then every route in the blob's order.
pub spec fn text_of(source: Table) -> [u8] {
  declarations(source.ranges).bytes + source.rows.values().flat_map(row => listed(row).bytes)
}

pub fn print(source: Table) fails io.Error {
  claim if succeeds { io.printed() == text_of(source) }

  rows = source.rows.values()
  io.with_stdout(add => {
    add(declarations(source.ranges))
    for row in rows { add(listed(row)) }
  })
}

fn declarations(ranges: Ranges) -> Text {
  declaration(ranges, :line) + declaration(ranges, :core) + declaration(ranges, :priority)
}

fn declaration(ranges: Ranges, field: Field) -> Text {
  range = ranges.range(field)
  "{field.plural} {range.low}-{range.high}\n"
}

fn listed(row: Row) -> Text { "{row.route.spelled()} # row {row.number}\n" }
