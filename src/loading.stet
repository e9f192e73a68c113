// Turns a table's text into a Table, or into a list of all that's wrong with it.
part proofs/loading

import ./overlaps
import ./refusals { Refusal }
import ./routes { Field, Range, Ranges, Settings }
import ./routing { Entry, Table }
import ./syntax { Mistake, meaning }
import ./written {
  bulk_routes, declares, has_clear_bases, has_route, is_declared, is_default, is_defaulted,
  is_in_order, is_in_table, is_left, is_setting, is_table_of, is_written, mentions, reserves,
  route_in, span_size, statement_in,
}

// This limit is on the routes that spans and the default give. Single rows aren't counted.
pub const max_bulk_routes = 1_000_000

pub type Problem =
  | unreadable(row: Int, Mistake)
  | declared_twice(row: Int, Field, first_row: Int)
  | undeclared(Field)
  | second_default(row: Int, first_row: Int)
  | refused(row: Int, Refusal)
  | listed_twice(row: Int, line: u32, first_row: Int)
  | too_many_routes

// The row that's to blame.
pub fn Problem.row(self) -> Int? {
  claim (result is none) == (self is :undeclared(_) | :too_many_routes)

  match self {
    :unreadable(row, _) | :refused(row, _) => row
    :declared_twice(row, _, _) | :second_default(row, _) | :listed_twice(row, _, _) => row
    :undeclared(_) | :too_many_routes => none
  }
}

// An accepted table, and the rows that reserve lines in it, in written order.
pub data Loaded { table: Table, reservations: List<Reservation> }

// The problems are in the order of their rows, and those that have no row come last.
pub data Rejected { problems: List<Problem> }

data Declaration { row: Int, range: Range }

// Lines that a row routes. The default has a block for each gap that the other rows leave.
data Block { row: Int, lines: Range, settings: Settings }

pub data Reservation { row: Int, lines: Range }
data Default { row: Int, settings: Settings }

// What the text says, before its routes are checked.
type Draft {
  declarations: Map<Field, Declaration> = Map(),
  blocks: List<Block> = [],
  span_routes: Int = 0,
  reservations: List<Reservation> = [],
  default: Default? = none,
  problems: List<Problem> = [],
}

// The table really has this problem, in the rows that it names.
spec fn has_problem(rows: [Str], problem: Problem) -> Bool {
  match problem {
    :unreadable(row, _) => 1 <= row <= rows.size and meaning(rows[row - 1]) is none
    :declared_twice(row, field, first) =>
      first < row and declares(rows, first, field) and declares(rows, row, field)
    :second_default(row, first) => first < row and is_default(rows, first) and is_default(rows, row)
    :undeclared(field) => every row in 1..=rows.size { not declares(rows, row, field) }
    :listed_twice(row, line, first) => first < row
      and route_in(rows, first, line) is not none
      and route_in(rows, row, line) is not none
    :refused(row, :out_of_range(field, number, range)) => is_declared(rows, field, range)
      and mentions(rows, row, field, number)
      and not (range.low <= number <= range.high)
    :refused(row, :reserved(line, reserving)) =>
      route_in(rows, row, line) is not none and reserves(rows, reserving, line)
    :too_many_routes => any declared: Range {
      is_declared(rows, :line, declared) and bulk_routes(rows, declared) > 1_000_000
    }
  }
}

spec fn has_problems(rows: [Str], problems: [Problem]) -> Bool {
  every problem in problems { has_problem(rows, problem) }
}

// These are all the rows of the text that reserve lines, and no others.
pub spec fn are_reservations_of(rows: [Str], reservations: [Reservation]) -> Bool {
  (every reservation in reservations {
    statement_in(rows, reservation.row) == some(:reserved(reservation.lines))
  })
    and every row in 1..=rows.size {
      if statement_in(rows, row) is some(:reserved(_)) {
        any reservation in reservations { reservation.row == row }
      }
    }
}

pub fn load(text: Str) -> Loaded fails Rejected {
  claim if succeeds { is_table_of(text.lines(), result.table) }
  claim if succeeds { are_reservations_of(text.lines(), result.reservations) }
  claim if succeeds {
    every row_text in text.lines() { has_clear_bases(row_text) }
  }

  // The routes are in the order that they were written, but for the default's, which come last.
  // A row's routes are ascending.
  claim if succeeds { is_in_order(text.lines(), result.table.entries.values()) }

  // There's no second default, even where no line is left for either.
  claim if succeeds {
    every row in 1..=text.lines().size {
      if is_default(text.lines(), row) {
        every above in 1..row { not is_default(text.lines(), above) }
      }
    }
  }

  claim if succeeds {
    bulk_routes(text.lines(), result.table.ranges.lines) <= 1_000_000
  }

  // A good table is never rejected, and a good row is never blamed.
  claim if fails Rejected { problems } {
    not problems.is_empty() and has_problems(text.lines(), problems)
  }

  rows = text.lines()
  draft = read_rows(rows)

  // This comes first because the draft's blocks are moved below, and a proof can't name them after.
  proof draft_stands_for_text(rows, draft)

  ranges = draft.ranges() else fail rejection(draft.problems + draft.undeclared())
  problems = draft.problems
    + draft.block_problems(ranges)
    + draft.reservation_problems(ranges)
    + draft.default_problems(ranges)
  if not problems.is_empty() { fail rejection(problems) }

  // Up to the limit's test, no step may take longer for a wider range.
  defaulted = draft.default_blocks(ranges.lines)
  if draft.bulk_count(defaulted) > max_bulk_routes { fail rejection([:too_many_routes]) }
  Loaded { table: expand(draft.blocks + defaulted, ranges), reservations: draft.reservations }
}

fn Draft.undeclared(self) -> List<Problem> {
  Field.all.filter(field => not @declarations.has(field)).map(field => Problem.undeclared(field))
}

// Each bad block has one problem, which is the first that applies.
fn Draft.block_problems(self, ranges: Ranges) -> List<Problem> {
  claim every problem in result { @has_fault(ranges, problem) }
  claim if result.is_empty() {
    every block in @blocks { @avoids_reserved(block) }
  }

  claim if result.is_empty() { fit_together(@blocks, ranges) }

  listed = @blocks.map(block => block.lines)
  reserved = overlaps.with_others(listed, @reservations.map(reservation => reservation.lines))
  repeated = overlaps.with_earlier(listed)
  var problems = List<Problem>()
  for index, block in @blocks {
    invariant if problems.is_empty() {
      every at in 0..index {
        @blocks[at].is_within(ranges) and not reserved.has(at) and not repeated.has(at)
      }
    }

    if refusals.of_routes(block.lines, block.settings, ranges) is some(refusal) {
      problems.push(:refused(block.row, refusal))
    } else if reserved.get(index) is some(overlap) {
      problems.push(:refused(block.row, :reserved(overlap.line, @reservations[overlap.first].row)))
    } else if repeated.get(index) is some(overlap) {
      problems.push(:listed_twice(block.row, overlap.line, @blocks[overlap.first].row))
    }
  }

  problems
}

fn Draft.reservation_problems(self, ranges: Ranges) -> List<Problem> {
  claim every problem in result { @has_fault(ranges, problem) }
  claim if result.is_empty() { @reserves_within(ranges.lines) }

  @reservations.filter_map(
    reservation => Problem.refused(
      reservation.row,
      try refusals.of_lines(reservation.lines, ranges),
    )
  )
}

fn Draft.default_problems(self, ranges: Ranges) -> List<Problem> {
  claim every problem in result { @has_fault(ranges, problem) }
  claim if result.is_empty() { @defaults_within(ranges) }

  Default { row, settings } = @default else return []
  [:refused(row, refusals.of_settings(settings, ranges) else return [])]
}

fn Draft.default_blocks(self, declared: Range) -> List<Block> {
  claim @leaves(declared, result)

  Default { row, settings } = @default else return []
  taken = @blocks.map(block => block.lines) + @reservations.map(reservation => reservation.lines)
  overlaps.gaps(declared, taken).map(lines => Block { row, lines, settings })
}

fn Draft.bulk_count(self, defaulted: [Block]) -> Int {
  @span_routes + defaulted.sum(block => block.lines.size())
}

fn Block.entry_for(self, line: u32) -> Entry {
  Entry { origin: :row(@row), route: @settings.route(line) }
}

fn expand(blocks: [Block], ranges: Ranges) -> Table {
  proved require fit_together(blocks, ranges)
  claim result.ranges == ranges and is_expansion(blocks, result)

  var table = Table.new(ranges)
  for index, block in blocks {
    invariant table.ranges == ranges and is_expansion(blocks[..index], table)

    for line in block.lines.low..=block.lines.high {
      invariant table.ranges == ranges
      invariant every done in blocks[..index] { has_block(table, done, done.lines.high + 1) }
      invariant has_block(table, block, line)
      invariant every _, entry in table.entries {
        (any done in blocks[..index] { done.gives(entry) })
          or (block.gives(entry) and entry.route.line < line)
      }

      invariant every last: Int {
        if are_in_order(last, blocks[..index + 1]) { is_sorted_with(last, table.entries.values()) }
      }

      table.put(block.entry_for(line))
    }
  }

  table
}

fn read_rows(rows: [Str]) -> Draft {
  claim result.is_reading_of(rows, rows.size)

  var draft = Draft {}
  for index, text in rows {
    invariant draft.is_reading_of(rows, index)

    draft.read_row(index + 1, text)
  }

  draft
}

fn Draft.read_row(edit self, row: Int, text: Str) {
  statement = syntax.parse_row(text) catch mistake {
    @problems.push(:unreadable(row, mistake))
    return
  }

  match statement {
    :blank => {}
    :route(route) =>
      @blocks.push(Block { row, lines: Range.single(route.line), settings: route.settings() })
    :span(lines, settings) => {
      @blocks.push(Block { row, lines, settings })
      @span_routes += lines.size()
    }
    :reserved(lines) => @reservations.push(Reservation { row, lines })
    :default(settings) => if @default is some(first) {
      @problems.push(:second_default(row, first.row))
    } else {
      @default = Default { row, settings }
    }
    :declaration(field, range) => if @declarations.get(field) is some(first) {
      @problems.push(:declared_twice(row, field, first.row))
    } else {
      @declarations[field] = Declaration { row, range }
    }
  }
}

fn Draft.ranges(self) -> Ranges? {
  Ranges {
    lines: try @declarations.get(:line)?.range,
    cores: try @declarations.get(:core)?.range,
    priorities: try @declarations.get(:priority)?.range,
  }
}

fn rejection(problems: [Problem]) -> Rejected {
  Rejected { problems: problems.sorted_by(problem => problem.row() else Int.max_value()) }
}
