// Turns a table's text into a Table, or into a list of all that's wrong with it.
part proofs/loading

import ./overlaps
import ./routes { Field, Range, Ranges, Route, Settings }
import ./routing { Refusal, Row, Table }
import ./syntax { Mistake, Statement, meaning }

// This limit is on the routes that spans and the default give. Single rows aren't counted.
pub const max_bulk_routes = 1_000_000

pub type Problem =
  | unreadable(row: Int, Mistake)
  | declared_twice(row: Int, Field, first_row: Int)
  | undeclared(Field)
  | second_default(row: Int, first_row: Int)
  | refused(row: Int, Refusal)
  | reserved(row: Int, line: u32, reserving_row: Int)
  | too_many_routes

pub fn Problem.row(self) -> Int? {
  match self {
    :unreadable(row, _) | :declared_twice(row, _, _) | :refused(row, _) | :reserved(row, _, _) =>
      row
    :second_default(row, _) => row
    :undeclared(_) | :too_many_routes => none
  }
}

// The problems are in the order of their rows, and those that have no row come last.
pub data Rejected { problems: List<Problem> }

data Declaration { row: Int, range: Range }

// Lines that a row routes. The default has a block for each gap that the other rows leave.
data Block { row: Int, lines: Range, settings: Settings }

data Reservation { row: Int, lines: Range }
data Default { row: Int, settings: Settings }

// What the text says, before its routes are checked.
type Draft {
  declarations: Map<Field, Declaration> = Map(),
  blocks: List<Block> = [],
  span_routes: Int = 0,
  reservations: List<Reservation> = [],
  default: Default? = none,
  problems: List<Problem> = [],
}

// The table has the routes and ranges that are written in these lines of a file, and no others.
pub spec fn is_table_of(lines: [Str], source: Table) -> Bool {
  (every number in 1..=lines.size { is_in_table(lines, number, source) })
    and (every _, row in source.rows { is_written(lines, row) or is_defaulted(lines, row) })
    and (every field: Field { is_declared(lines, field, source.ranges.range(field)) })
}

spec fn is_in_table(lines: [Str], number: Int, source: Table) -> Bool {
  match statement_in(lines, number) {
    none => false
    some(:blank) => true
    some(:declaration(field, range)) => source.ranges.range(field) == range
    some(:route(route)) => has_route(source, number, route)
    some(:span(range, settings)) => every at: u32 {
      if range.has(at) { has_route(source, number, settings.route(at)) }
    }
    some(:reserved(range)) => source.ranges.lines.has(range.low)
      and source.ranges.lines.has(range.high)
      and every at, _ in source.rows { not range.has(at) }
    some(:default(settings)) => source.ranges.cores.has(settings.core)
      and source.ranges.priorities.has(settings.priority)
      and every at: u32 {
        if source.ranges.lines.has(at) and is_left(lines, at) {
          has_route(source, number, settings.route(at))
        }
      }
  }
}

spec fn has_route(source: Table, number: Int, route: Route) -> Bool {
  source.rows.get(route.line) is some(row) and row.number == number and row.route == route
}

spec fn statement_in(lines: [Str], row: Int) -> Statement? {
  if 1 <= row <= lines.size { meaning(lines[row - 1]) } else { none }
}

// The route that this row lists for this line.
spec fn route_in(lines: [Str], row: Int, line: u32) -> Route? {
  match statement_in(lines, row) {
    some(:route(route)) if route.line == line => route
    some(:span(range, settings)) if range.has(line) => settings.route(line)
    else => none
  }
}

spec fn reserves(lines: [Str], row: Int, line: u32) -> Bool {
  statement_in(lines, row) is some(:reserved(range)) and range.low <= line <= range.high
}

spec fn is_written(lines: [Str], row: Row) -> Bool {
  route_in(lines, row.number, row.route.line) == row.route
}

// No row lists or reserves this line.
spec fn is_left(lines: [Str], line: u32) -> Bool {
  every row in 1..=lines.size {
    route_in(lines, row, line) is none and not reserves(lines, row, line)
  }
}

spec fn is_default(lines: [Str], row: Int) -> Bool { statement_in(lines, row) is some(:default(_)) }

spec fn is_defaulted(lines: [Str], row: Row) -> Bool {
  statement_in(lines, row.number) is some(:default(settings))
    and row.route == settings.route(row.route.line)
    and is_left(lines, row.route.line)
}

spec fn declares(lines: [Str], row: Int, field: Field) -> Bool {
  1 <= row <= lines.size
    and meaning(lines[row - 1]) is some(:declaration(declared, _))
    and declared == field
}

spec fn is_declared(lines: [Str], field: Field, range: Range) -> Bool {
  any line in lines { meaning(line) == some(:declaration(field, range)) }
}

spec fn is_in_order(lines: [Str], rows: [Row]) -> Bool {
  every later in 0..rows.size {
    every earlier in 0..later { comes_before(lines, rows[earlier], rows[later]) }
  }
}

spec fn comes_before(lines: [Str], one: Row, other: Row) -> Bool {
  if one.number == other.number { return one.route.line < other.route.line }
  not is_default(lines, one.number)
    and (one.number < other.number or is_default(lines, other.number))
}

spec fn span_size(line: [u8]) -> Int {
  if meaning(line) is some(:span(range, _)) { range.high - range.low + 1 } else { 0 }
}

// How many routes the spans and the default give.
spec fn bulk_routes(lines: [Str], declared: Range) -> Int {
  has_default = any row in 1..=lines.size { is_default(lines, row) }
  left = range_list(declared.low, declared.high + 1).count(line => is_left(lines, u32(line)))
  lines.sum(line => span_size(line)) + if has_default { left } else { 0 }
}

spec fn mentions(lines: [Str], row: Int, field: Field, number: u32) -> Bool {
  match statement_in(lines, row) {
    some(:route(route)) => route.number(field) == number
    some(:span(range, settings)) => if field is :line {
      range.has(number)
    } else {
      is_setting(settings, field, number)
    }
    some(:reserved(range)) => field is :line and range.has(number)
    some(:default(settings)) => is_setting(settings, field, number)
    else => false
  }
}

// The text really has this problem, in the rows that it names.
spec fn has_problem(lines: [Str], problem: Problem) -> Bool {
  match problem {
    :unreadable(row, _) => 1 <= row <= lines.size and meaning(lines[row - 1]) is none
    :declared_twice(row, field, first) =>
      first < row and declares(lines, first, field) and declares(lines, row, field)
    :second_default(row, first) =>
      first < row and is_default(lines, first) and is_default(lines, row)
    :undeclared(field) => every row in 1..=lines.size { not declares(lines, row, field) }
    :refused(row, :listed_twice(first)) => is_written(lines, first)
      and first.number < row
      and route_in(lines, row, first.route.line) is not none
    :refused(row, :out_of_range(field, number, range)) => is_declared(lines, field, range)
      and mentions(lines, row, field, number)
      and not (range.low <= number <= range.high)
    :reserved(row, line, reserving) =>
      route_in(lines, row, line) is not none and reserves(lines, reserving, line)
    :too_many_routes => any declared: Range {
      is_declared(lines, :line, declared) and bulk_routes(lines, declared) > 1_000_000
    }
  }
}

spec fn has_problems(lines: [Str], problems: [Problem]) -> Bool {
  every problem in problems { has_problem(lines, problem) }
}

pub fn load(text: Str) -> Table fails Rejected {
  claim if succeeds { is_table_of(text.lines(), result) }

  // The routes are in the order that they were written, but for the default's, which come last.
  // A row's routes are ascending.
  claim if succeeds { is_in_order(text.lines(), result.rows.values()) }

  claim if succeeds { bulk_routes(text.lines(), result.ranges.lines) <= 1_000_000 }

  // A good table is never rejected, and a good row is never blamed.
  claim if fails Rejected { problems } {
    not problems.is_empty() and has_problems(text.lines(), problems)
  }

  lines = text.lines()
  draft = read_rows(lines)
  ranges = draft.ranges() else {
    undeclared = Field.all.filter(field => not draft.declarations.has(field))
    fail rejection(draft.problems + undeclared.map(field => Problem.undeclared(field)))
  }

  prove draft.has_ranges(ranges)
  problems = draft.problems
    + draft.block_problems(ranges)
    + draft.reservation_problems(ranges)
    + draft.default_problems(ranges)
  prove every problem in problems { has_problem(lines, problem) } by {
    if draft.has_fault(ranges, problem) { fault_is_real(lines, draft, ranges, problem) }
  }

  if not problems.is_empty() { fail rejection(problems) }

  // Up to the limit's test, no step may take longer for a wider range.
  defaulted = draft.default_blocks(ranges.lines)
  bulk_count = draft.span_routes + defaulted.sum(block => block.lines.size())
  proof count_is_right(lines, draft, ranges, defaulted)
  if bulk_count > max_bulk_routes { fail rejection([:too_many_routes]) }
  spec read = draft
  spec gaps = defaulted
  loaded = expand(draft.blocks + defaulted, ranges)
  proof table_is_right(lines, read, gaps, loaded)
  proof order_is_right(lines, read, gaps, loaded)
  loaded
}

// Each bad block has one problem, which is the first that applies.
fn Draft.block_problems(self, ranges: Ranges) -> List<Problem> {
  claim every problem in result { @has_fault(ranges, problem) }
  claim if result.is_empty() {
    every block in @blocks { @avoids_reserved(block) }
  }

  listed = @blocks.map(block => block.lines)
  reserved = overlaps.with_others(listed, @reservations.map(reservation => reservation.lines))
  repeated = overlaps.with_earlier(listed)
  var problems = List<Problem>()
  for index, block in @blocks {
    invariant every problem in problems { @has_fault(ranges, problem) }
    invariant if problems.is_empty() {
      every at in 0..index { not reserved.has(at) }
    }

    outside = lines_refusal(block.lines, ranges) else settings_refusal(block.settings, ranges)
    if outside is some(refusal) {
      problems.push(:refused(block.row, refusal))
    } else if reserved.get(index) is some(overlap) {
      problems.push(:reserved(block.row, overlap.line, @reservations[overlap.first].row))
    } else if repeated.get(index) is some(overlap) {
      problems.push(
        :refused(block.row, :listed_twice(@blocks[overlap.first].row_for(overlap.line)))
      )
    }
  }

  problems
}

fn Draft.reservation_problems(self, ranges: Ranges) -> List<Problem> {
  claim every problem in result { @has_fault(ranges, problem) }
  claim if result.is_empty() { @reserves_within(ranges.lines) }

  @reservations.filter_map(
    reservation => Problem.refused(reservation.row, try lines_refusal(reservation.lines, ranges))
  )
}

fn Draft.default_problems(self, ranges: Ranges) -> List<Problem> {
  claim every problem in result { @has_fault(ranges, problem) }
  claim if result.is_empty() { @defaults_within(ranges) }

  Default { row, settings } = @default else return []
  [:refused(row, settings_refusal(settings, ranges) else return [])]
}

fn lines_refusal(lines: Range, ranges: Ranges) -> Refusal? {
  :out_of_range(:line, try lines.lowest_outside(ranges.lines), ranges.lines)
}

fn settings_refusal(settings: Settings, ranges: Ranges) -> Refusal? {
  Settings { core, priority, .. } = settings
  if not ranges.cores.has(core) { return :out_of_range(:core, core, ranges.cores) }
  if ranges.priorities.has(priority) {
    none
  } else {
    :out_of_range(:priority, priority, ranges.priorities)
  }
}

fn Draft.default_blocks(self, declared: Range) -> List<Block> {
  claim @leaves(declared, result)

  Default { row, settings } = @default else return []
  taken = @blocks.map(block => block.lines) + @reservations.map(reservation => reservation.lines)
  overlaps.gaps(declared, taken).map(lines => Block { row, lines, settings })
}

fn Block.row_for(self, line: u32) -> Row { Row { number: @row, route: @settings.route(line) } }

fn expand(blocks: [Block], ranges: Ranges) -> Table {
  claim result.ranges == ranges and is_expansion(blocks, result)

  var expanded = Table.new(ranges)
  for index, block in blocks {
    invariant expanded.ranges == ranges and is_expansion(blocks[..index], expanded)

    for line in block.lines.low..=block.lines.high {
      invariant expanded.ranges == ranges
      invariant every done in blocks[..index] { has_block(expanded, done, done.lines.high + 1) }
      invariant has_block(expanded, block, line)
      invariant every _, row in expanded.rows {
        (any done in blocks[..index] { done.gives(row) })
          or (block.gives(row) and row.route.line < line)
      }

      invariant every last: Int {
        if are_in_order(last, blocks[..index + 1]) { is_sorted_with(last, expanded.rows.values()) }
      }

      expanded.add(block.row_for(line)) catch _ {
        panic("row {block.row} passed its checks, but is bad")
      }
    }
  }

  expanded
}

fn read_rows(lines: [Str]) -> Draft {
  claim result.is_reading_of(lines, lines.size)

  var draft = Draft {}
  for index, line in lines {
    invariant draft.is_reading_of(lines, index)

    draft.read_row(index + 1, line)
  }

  draft
}

fn Draft.read_row(edit self, row: Int, text: Str) {
  statement = syntax.parse_row(text) catch mistake {
    @problems.push(:unreadable(row, mistake))
    return
  }

  match statement {
    :blank => {}
    :route(route) =>
      @blocks.push(Block { row, lines: Range.single(route.line), settings: route.settings() })
    :span(lines, settings) => {
      @blocks.push(Block { row, lines, settings })
      @span_routes += lines.size()
    }
    :reserved(lines) => @reservations.push(Reservation { row, lines })
    :default(settings) => if @default is some(first) {
      @problems.push(:second_default(row, first.row))
    } else {
      @default = Default { row, settings }
    }
    :declaration(field, range) => if @declarations.get(field) is some(first) {
      @problems.push(:declared_twice(row, field, first.row))
    } else {
      @declarations[field] = Declaration { row, range }
    }
  }
}

fn Draft.ranges(self) -> Ranges? {
  Ranges {
    lines: try @declarations.get(:line)?.range,
    cores: try @declarations.get(:core)?.range,
    priorities: try @declarations.get(:priority)?.range,
  }
}

fn rejection(problems: [Problem]) -> Rejected {
  Rejected { problems: problems.sorted_by(problem => problem.row() else Int.max_value()) }
}
