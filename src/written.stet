// What a table's text says as a whole, according to README.md. Only claims use it. `rows` has the
// text of each row of the file, and a `row` is the number of one, counting from 1. A `line` is
// always an interrupt line.
import ./routes { Field, Range, Route, Settings }
import ./routing { Entry, Table }
import ./syntax { Statement, meaning }

// The table has the routes and ranges that are written in these rows, and no others.
pub spec fn is_table_of(rows: [Str], table: Table) -> Bool {
  (every row in 1..=rows.size { is_in_table(rows, row, table) })
    and (every _, entry in table.entries { is_written(rows, entry) or is_defaulted(rows, entry) })
    and (every field: Field { is_declared(rows, field, table.ranges.range(field)) })
}

// No word of the row, whatever kind it is, starts in hexadecimal and goes on after a dash in what
// could be either base. This doesn't go by `meaning`, so a slip there can't hide such a word.
pub spec fn has_clear_bases(text: [u8]) -> Bool {
  every word in text.cut('#').0.word_list() {
    if word.starts_with("0x") and word.find('-') is some(dash) {
      word[dash + 1..].starts_with("0x")
    }
  }
}

pub spec fn is_in_table(rows: [Str], row: Int, table: Table) -> Bool {
  match statement_in(rows, row) {
    none => false
    some(:blank) => true
    some(:declaration(field, range)) => table.ranges.range(field) == range
    some(:route(route)) => has_route(table, row, route)
    some(:span(range, settings)) => every at: u32 {
      if range.has(at) { has_route(table, row, settings.route(at)) }
    }
    some(:reserved(range)) => table.ranges.lines.has(range.low)
      and table.ranges.lines.has(range.high)
      and every at, _ in table.entries { not range.has(at) }
    some(:default(settings)) => table.ranges.cores.has(settings.core)
      and table.ranges.priorities.has(settings.priority)
      and every at: u32 {
        if table.ranges.lines.has(at) and is_left(rows, at) {
          has_route(table, row, settings.route(at))
        }
      }
  }
}

pub spec fn has_route(table: Table, row: Int, route: Route) -> Bool {
  table.entries.get(route.line) is some(entry)
    and entry.origin == :row(row)
    and entry.route == route
}

pub spec fn statement_in(rows: [Str], row: Int) -> Statement? {
  if 1 <= row <= rows.size { meaning(rows[row - 1]) } else { none }
}

// The route that this row lists for this line.
pub spec fn route_in(rows: [Str], row: Int, line: u32) -> Route? {
  match statement_in(rows, row) {
    some(:route(route)) if route.line == line => route
    some(:span(range, settings)) if range.has(line) => settings.route(line)
    else => none
  }
}

pub spec fn reserves(rows: [Str], row: Int, line: u32) -> Bool {
  statement_in(rows, row) is some(:reserved(range)) and range.low <= line <= range.high
}

pub spec fn avoid_reserved(rows: [Str], routes: [Route]) -> Bool {
  every route in routes {
    every row in 1..=rows.size { not reserves(rows, row, route.line) }
  }
}

pub spec fn is_written(rows: [Str], entry: Entry) -> Bool {
  entry.origin is :row(row) and route_in(rows, row, entry.route.line) == entry.route
}

// No row lists or reserves this line.
pub spec fn is_left(rows: [Str], line: u32) -> Bool {
  every row in 1..=rows.size {
    route_in(rows, row, line) is none and not reserves(rows, row, line)
  }
}

pub spec fn is_default(rows: [Str], row: Int) -> Bool {
  statement_in(rows, row) is some(:default(_))
}

pub spec fn is_defaulted(rows: [Str], entry: Entry) -> Bool {
  entry.origin is :row(row)
    and statement_in(rows, row) is some(:default(settings))
    and entry.route == settings.route(entry.route.line)
    and is_left(rows, entry.route.line)
}

pub spec fn declares(rows: [Str], row: Int, field: Field) -> Bool {
  1 <= row <= rows.size
    and meaning(rows[row - 1]) is some(:declaration(declared, _))
    and declared == field
}

pub spec fn is_declared(rows: [Str], field: Field, range: Range) -> Bool {
  any text in rows { meaning(text) == some(:declaration(field, range)) }
}

pub spec fn is_in_order(rows: [Str], entries: [Entry]) -> Bool {
  every later in 0..entries.size {
    every earlier in 0..later { comes_before(rows, entries[earlier], entries[later]) }
  }
}

spec fn comes_before(rows: [Str], one: Entry, other: Entry) -> Bool {
  :row(row) = one.origin else return false
  :row(other_row) = other.origin else return false
  if row == other_row { return one.route.line < other.route.line }
  not is_default(rows, row) and (row < other_row or is_default(rows, other_row))
}

pub spec fn span_size(text: [u8]) -> Int {
  if meaning(text) is some(:span(range, _)) { range.high - range.low + 1 } else { 0 }
}

// How many routes the spans and the default give.
pub spec fn bulk_routes(rows: [Str], declared: Range) -> Int {
  has_default = any row in 1..=rows.size { is_default(rows, row) }
  left = range_list(declared.low, declared.high + 1).count(line => is_left(rows, u32(line)))
  rows.sum(text => span_size(text)) + if has_default { left } else { 0 }
}

pub spec fn mentions(rows: [Str], row: Int, field: Field, number: u32) -> Bool {
  match statement_in(rows, row) {
    some(:route(route)) => route.number(field) == number
    some(:span(range, settings)) => if field is :line {
      range.has(number)
    } else {
      is_setting(settings, field, number)
    }
    some(:reserved(range)) => field is :line and range.has(number)
    some(:default(settings)) => is_setting(settings, field, number)
    else => false
  }
}

pub spec fn is_setting(settings: Settings, field: Field, number: u32) -> Bool {
  (field is :core and number == settings.core)
    or (field is :priority and number == settings.priority)
}
