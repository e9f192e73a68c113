// What a table's text says as a whole, according to README.md. Only claims use it. `lines` are the
// lines of the file, and rows count from 1.
import ./routes { Field, Range, Route, Settings }
import ./routing { Entry, Table }
import ./syntax { Statement, meaning }

// The table has the routes and ranges that are written in these lines of a file, and no others.
pub spec fn is_table_of(lines: [Str], source: Table) -> Bool {
  (every number in 1..=lines.size { is_in_table(lines, number, source) })
    and (every _, entry in source.entries {
      is_written(lines, entry) or is_defaulted(lines, entry)
    })
    and (every field: Field { is_declared(lines, field, source.ranges.range(field)) })
}

// No word of the row, whatever kind it is, starts in hexadecimal and goes on after a dash in what
// could be either base. This doesn't go by `meaning`, so a slip there can't hide such a word.
pub spec fn has_clear_bases(line: [u8]) -> Bool {
  every word in line.cut('#').0.word_list() {
    if word.starts_with("0x") and word.find('-') is some(dash) {
      word[dash + 1..].starts_with("0x")
    }
  }
}

pub spec fn is_in_table(lines: [Str], number: Int, source: Table) -> Bool {
  match statement_in(lines, number) {
    none => false
    some(:blank) => true
    some(:declaration(field, range)) => source.ranges.range(field) == range
    some(:route(route)) => has_route(source, number, route)
    some(:span(range, settings)) => every at: u32 {
      if range.has(at) { has_route(source, number, settings.route(at)) }
    }
    some(:reserved(range)) => source.ranges.lines.has(range.low)
      and source.ranges.lines.has(range.high)
      and every at, _ in source.entries { not range.has(at) }
    some(:default(settings)) => source.ranges.cores.has(settings.core)
      and source.ranges.priorities.has(settings.priority)
      and every at: u32 {
        if source.ranges.lines.has(at) and is_left(lines, at) {
          has_route(source, number, settings.route(at))
        }
      }
  }
}

pub spec fn has_route(source: Table, number: Int, route: Route) -> Bool {
  source.entries.get(route.line) is some(entry)
    and entry.origin == :row(number)
    and entry.route == route
}

pub spec fn statement_in(lines: [Str], row: Int) -> Statement? {
  if 1 <= row <= lines.size { meaning(lines[row - 1]) } else { none }
}

// The route that this row lists for this line.
pub spec fn route_in(lines: [Str], row: Int, line: u32) -> Route? {
  match statement_in(lines, row) {
    some(:route(route)) if route.line == line => route
    some(:span(range, settings)) if range.has(line) => settings.route(line)
    else => none
  }
}

pub spec fn reserves(lines: [Str], row: Int, line: u32) -> Bool {
  statement_in(lines, row) is some(:reserved(range)) and range.low <= line <= range.high
}

pub spec fn avoid_reserved(lines: [Str], routes: [Route]) -> Bool {
  every route in routes {
    every row in 1..=lines.size { not reserves(lines, row, route.line) }
  }
}

pub spec fn is_written(lines: [Str], entry: Entry) -> Bool {
  entry.origin is :row(number) and route_in(lines, number, entry.route.line) == entry.route
}

// No row lists or reserves this line.
pub spec fn is_left(lines: [Str], line: u32) -> Bool {
  every row in 1..=lines.size {
    route_in(lines, row, line) is none and not reserves(lines, row, line)
  }
}

pub spec fn is_default(lines: [Str], row: Int) -> Bool {
  statement_in(lines, row) is some(:default(_))
}

pub spec fn is_defaulted(lines: [Str], entry: Entry) -> Bool {
  entry.origin is :row(number)
    and statement_in(lines, number) is some(:default(settings))
    and entry.route == settings.route(entry.route.line)
    and is_left(lines, entry.route.line)
}

pub spec fn declares(lines: [Str], row: Int, field: Field) -> Bool {
  1 <= row <= lines.size
    and meaning(lines[row - 1]) is some(:declaration(declared, _))
    and declared == field
}

pub spec fn is_declared(lines: [Str], field: Field, range: Range) -> Bool {
  any line in lines { meaning(line) == some(:declaration(field, range)) }
}

pub spec fn is_in_order(lines: [Str], entries: [Entry]) -> Bool {
  every later in 0..entries.size {
    every earlier in 0..later { comes_before(lines, entries[earlier], entries[later]) }
  }
}

spec fn comes_before(lines: [Str], one: Entry, other: Entry) -> Bool {
  :row(number) = one.origin else return false
  :row(other_number) = other.origin else return false
  if number == other_number { return one.route.line < other.route.line }
  not is_default(lines, number) and (number < other_number or is_default(lines, other_number))
}

pub spec fn span_size(line: [u8]) -> Int {
  if meaning(line) is some(:span(range, _)) { range.high - range.low + 1 } else { 0 }
}

// How many routes the spans and the default give.
pub spec fn bulk_routes(lines: [Str], declared: Range) -> Int {
  has_default = any row in 1..=lines.size { is_default(lines, row) }
  left = range_list(declared.low, declared.high + 1).count(line => is_left(lines, u32(line)))
  lines.sum(line => span_size(line)) + if has_default { left } else { 0 }
}

pub spec fn mentions(lines: [Str], row: Int, field: Field, number: u32) -> Bool {
  match statement_in(lines, row) {
    some(:route(route)) => route.number(field) == number
    some(:span(range, settings)) => if field is :line {
      range.has(number)
    } else {
      is_setting(settings, field, number)
    }
    some(:reserved(range)) => field is :line and range.has(number)
    some(:default(settings)) => is_setting(settings, field, number)
    else => false
  }
}

pub spec fn is_setting(settings: Settings, field: Field, number: u32) -> Bool {
  (field is :core and number == settings.core)
    or (field is :priority and number == settings.priority)
}
