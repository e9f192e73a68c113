// Spells a table out for --list, as a table that has a row for each route.
part proofs/listing

import io
import ./routes { Field, Range, Ranges }
import ./routing { Origin, Entry, Table }
import ./syntax { looks_broken, meaning, number_meant, range_meant, trigger_meant }

// Read as a table, the text is the three declarations, and then every route in the blob's order.
pub spec fn is_list_of(text: [u8], table: Table) -> Bool {
  rows = text.line_list()
  rows.size == 3 + table.entries.size
    and meaning(rows[0]) == some(:declaration(:line, table.ranges.lines))
    and meaning(rows[1]) == some(:declaration(:core, table.ranges.cores))
    and meaning(rows[2]) == some(:declaration(:priority, table.ranges.priorities))
    and every index, entry in table.entries.values() {
      meaning(rows[3 + index]) == some(:route(entry.route))
    }
}

pub fn print(table: Table) fails io.Error {
  claim if succeeds { io.printed() is some(text) and is_list_of(text, table) }

  entries = table.entries.values()
  io.with_stdout(add => {
    add(declarations(table.ranges))
    for entry in entries { add(listed(entry)) }
  })

  prove io.printed() == text_of(table)
  proof list_reads_back(table)
}

fn declarations(ranges: Ranges) -> Text {
  declaration(ranges, :line) + declaration(ranges, :core) + declaration(ranges, :priority)
}

fn declaration(ranges: Ranges, field: Field) -> Text {
  claim result == declaration_text(field, ranges.range(field)) + "\n"

  range = ranges.range(field)
  "{field.plural} {range.low}-{range.high}\n"
}

fn listed(entry: Entry) -> Text {
  claim result == row_text(entry) + "\n"

  "{entry.route.spelled()} # {entry.origin.spelled()}\n"
}
