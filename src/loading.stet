// Turns a table's text into a Table, or into a list of all that's wrong with it.
part proofs/loading

import ./routes { Field, Range, Ranges, Route }
import ./routing { Refusal, Row, Table }
import ./syntax { Mistake, meaning }

pub type Problem =
  | unreadable(row: Int, Mistake)
  | declared_twice(row: Int, Field, first_row: Int)
  | undeclared(Field)
  | refused(row: Int, Refusal)

// The problems are in the order of their rows, and those that have no row come last.
pub data Rejected { problems: List<Problem> }

data Declaration { row: Int, range: Range }

// What the text says, before its routes are checked.
type Draft {
  declarations: Map<Field, Declaration> = Map(),
  rows: List<Row> = [],
  problems: List<Problem> = [],
}

// The table has the routes and ranges that are written in these lines of a file, and no others.
pub spec fn is_table_of(lines: [Str], source: Table) -> Bool {
  (every index, line in lines { is_in_table(line, index + 1, source) })
    and (every _, row in source.rows { is_written(lines, row) })
    and (every field: Field { is_declared(lines, field, source.ranges.range(field)) })
}

spec fn is_in_table(line: [u8], number: Int, source: Table) -> Bool {
  match meaning(line) {
    none => false
    some(:blank) => true
    some(:declaration(field, range)) => source.ranges.range(field) == range
    some(:route(route)) =>
      source.rows.get(route.line) is some(row) and row.number == number and row.route == route
  }
}

spec fn route_in(lines: [Str], row: Int) -> Route? {
  if 1 <= row <= lines.size and meaning(lines[row - 1]) is some(:route(route)) {
    route
  } else {
    none
  }
}

spec fn is_written(lines: [Str], row: Row) -> Bool { route_in(lines, row.number) == row.route }

spec fn declares(lines: [Str], row: Int, field: Field) -> Bool {
  1 <= row <= lines.size
    and meaning(lines[row - 1]) is some(:declaration(declared, _))
    and declared == field
}

spec fn is_declared(lines: [Str], field: Field, range: Range) -> Bool {
  any line in lines { meaning(line) == some(:declaration(field, range)) }
}

spec fn is_in_order(rows: [Row]) -> Bool {
  every later in 0..rows.size {
    every earlier in 0..later { rows[earlier].number < rows[later].number }
  }
}

// The text really has this problem, in the rows that it names.
spec fn has_problem(lines: [Str], problem: Problem) -> Bool {
  match problem {
    :unreadable(row, _) => 1 <= row <= lines.size and meaning(lines[row - 1]) is none
    :declared_twice(row, field, first) =>
      first < row and declares(lines, first, field) and declares(lines, row, field)
    :undeclared(field) => every row in 1..=lines.size { not declares(lines, row, field) }
    :refused(row, :listed_twice(first)) => is_written(lines, first)
      and first.number < row
      and route_in(lines, row)?.line == first.route.line
    :refused(row, :out_of_range(field, number, range)) => is_declared(lines, field, range)
      and route_in(lines, row) is some(route)
      and route.number(field) == number
      and not (range.low <= number <= range.high)
  }
}

spec fn has_problems(lines: [Str], problems: [Problem]) -> Bool {
  every problem in problems { has_problem(lines, problem) }
}

pub fn load(text: Str) -> Table fails Rejected {
  claim if succeeds { is_table_of(text.lines(), result) }

  // The routes are in the order that they were written.
  claim if succeeds { is_in_order(result.rows.values()) }

  // A good table is never rejected, and a good row is never blamed.
  claim if fails Rejected { problems } {
    not problems.is_empty() and has_problems(text.lines(), problems)
  }

  lines = text.lines()
  var draft = read_rows(lines)
  spec read = draft
  for field in Field.all {
    if not draft.declarations.has(field) { draft.problems.push(:undeclared(field)) }
  }

  var loaded = Table.new(draft.ranges() else fail rejection(draft.problems))
  var refused = Map<u32, Row>()  // These rows aren't in the table, but they still list their lines.
  for index, row in draft.rows {
    invariant has_problems(lines, draft.problems)
    invariant every _, added in loaded.rows { draft.rows[..index].has(added) }
    invariant every line, earlier in refused {
      earlier.route.line == line and draft.rows[..index].has(earlier)
    }

    invariant if draft.problems.is_empty() {
      read.problems.is_empty()
        and loaded.rows.values() == draft.rows[..index]
        and every earlier in draft.rows[..index] { loaded.rows.get(earlier.route.line) == earlier }
    }

    loaded.add(row) catch refusal {
      draft.problems.push(:refused(row.number, refusal))
      refused[row.route.line] = row
      continue
    }

    if refused.get(row.route.line) is some(earlier) {
      draft.problems.push(:refused(row.number, :listed_twice(earlier)))
    }
  }

  if not draft.problems.is_empty() { fail rejection(draft.problems) }
  loaded
}

fn read_rows(lines: [Str]) -> Draft {
  claim result.is_reading_of(lines, lines.size)

  var draft = Draft {}
  for index, line in lines {
    invariant draft.is_reading_of(lines, index)

    draft.read_row(index + 1, line)
  }

  draft
}

fn Draft.read_row(edit self, row: Int, text: Str) {
  statement = syntax.parse_row(text) catch mistake {
    @problems.push(:unreadable(row, mistake))
    return
  }

  match statement {
    :blank => {}
    :route(route) => @rows.push(Row { number: row, route })
    :declaration(field, range) => if @declarations.get(field) is some(first) {
      @problems.push(:declared_twice(row, field, first.row))
    } else {
      @declarations[field] = Declaration { row, range }
    }
  }
}

fn Draft.ranges(self) -> Ranges? {
  Ranges {
    lines: try @declarations.get(:line)?.range,
    cores: try @declarations.get(:core)?.range,
    priorities: try @declarations.get(:priority)?.range,
  }
}

fn rejection(problems: [Problem]) -> Rejected {
  Rejected {
    problems: problems.sorted_by(problem => match problem {
      :unreadable(row, _) | :declared_twice(row, _, _) | :refused(row, _) => row
      :undeclared(_) => Int.max_value()
    }),
  }
}
