// Turns a table's text into a Table, or into a list of all that's wrong with it.
import ./routes { Field, Range, Ranges }
import ./routing { Refusal, Row, Table }
import ./syntax { Mistake, meaning }

pub type Problem =
  | unreadable(row: Int, Mistake)
  | declared_twice(row: Int, Field, first_row: Int)
  | undeclared(Field)
  | refused(row: Int, Refusal)

// The problems are in the order of their rows, and those that have no row come last.
pub data Rejected { problems: List<Problem> }

data Declaration { row: Int, range: Range }

// What the text says, before its routes are checked.
type Draft {
  declarations: Map<Field, Declaration> = Map(),
  rows: List<Row> = [],
  problems: List<Problem> = [],
}

// The table has the routes and ranges that are written in these lines of a file, and no others.
pub spec fn is_table_of(lines: [Str], source: Table) -> Bool {
  (every index, line in lines { is_in_table(line, index + 1, source) })
    and (every _, row in source.rows { is_written(lines, row) })
    and (every field: Field { is_declared(lines, field, source.ranges.range(field)) })
}

spec fn is_in_table(line: [u8], number: Int, source: Table) -> Bool {
  match meaning(line) {
    none => false
    some(:blank) => true
    some(:declaration(field, range)) => source.ranges.range(field) == range
    some(:route(route)) =>
      source.rows.get(route.line) is some(row) and row.number == number and row.route == route
  }
}

spec fn is_written(lines: [Str], row: Row) -> Bool {
  1 <= row.number <= lines.size and meaning(lines[row.number - 1]) == some(:route(row.route))
}

spec fn is_declared(lines: [Str], field: Field, range: Range) -> Bool {
  any line in lines { meaning(line) == some(:declaration(field, range)) }
}

spec fn is_in_order(rows: [Row]) -> Bool {
  every later in 0..rows.size {
    every earlier in 0..later { rows[earlier].number < rows[later].number }
  }
}

pub fn load(text: Str) -> Table fails Rejected {
  claim if succeeds { is_table_of(text.lines(), result) }

  // The routes are in the order that they were written.
  claim if succeeds { is_in_order(result.rows.values()) }

  lines = text.lines()
  var draft = Draft {}
  for index, line in lines {
    invariant every row in draft.rows { is_written(lines, row) and row.number <= index }
    invariant is_in_order(draft.rows)
    invariant every field, declared in draft.declarations {
      is_declared(lines, field, declared.range)
    }

    invariant if draft.problems.is_empty() {
      every at in 0..index { draft.has_read(lines[at], at + 1) }
    }

    draft.read_row(index + 1, line)
  }

  spec read = draft
  for field in Field.all {
    invariant if draft.problems.is_empty() { read.problems.is_empty() }

    if not draft.declarations.has(field) { draft.problems.push(:undeclared(field)) }
  }

  var loaded = Table.new(draft.ranges() else fail rejection(draft.problems))
  var refused = Map<u32, Row>()  // These rows aren't in the table, but they still list their lines.
  for index, row in draft.rows {
    invariant if draft.problems.is_empty() { read.problems.is_empty() }
    invariant if draft.problems.is_empty() { loaded.rows.values() == draft.rows[..index] }
    invariant every _, added in loaded.rows { is_written(lines, added) }

    invariant if draft.problems.is_empty() {
      every earlier in draft.rows[..index] { loaded.rows.get(earlier.route.line) == earlier }
    }

    loaded.add(row) catch refusal {
      draft.problems.push(:refused(row.number, refusal))
      refused[row.route.line] = row
      continue
    }

    if refused.get(row.route.line) is some(earlier) {
      draft.problems.push(:refused(row.number, :listed_twice(earlier)))
    }
  }

  if not draft.problems.is_empty() { fail rejection(draft.problems) }
  loaded
}

spec fn Draft.has_read(self, line: [u8], number: Int) -> Bool {
  match meaning(line) {
    none => false
    some(:blank) => true
    some(:declaration(field, range)) => @declarations.get(field) is some(declared)
      and declared.row == number
      and declared.range == range
    some(:route(route)) => any row in @rows { row.number == number and row.route == route }
  }
}

fn Draft.read_row(edit self, row: Int, text: Str) {
  statement = syntax.parse_row(text) catch mistake {
    @problems.push(:unreadable(row, mistake))
    return
  }

  match statement {
    :blank => {}
    :route(route) => @rows.push(Row { number: row, route })
    :declaration(field, range) => if @declarations.get(field) is some(first) {
      @problems.push(:declared_twice(row, field, first.row))
    } else {
      @declarations[field] = Declaration { row, range }
    }
  }
}

fn Draft.ranges(self) -> Ranges? {
  Ranges {
    lines: try @declarations.get(:line)?.range,
    cores: try @declarations.get(:core)?.range,
    priorities: try @declarations.get(:priority)?.range,
  }
}

fn rejection(problems: [Problem]) -> Rejected {
  Rejected {
    problems: problems.sorted_by(problem => match problem {
      :unreadable(row, _) | :declared_twice(row, _, _) | :refused(row, _) => row
      :undeclared(_) => Int.max_value()
    }),
  }
}
