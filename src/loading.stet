// Turns a table's text into a Table, or into a list of all that's wrong with it.
import ./routes { Field, Range, Ranges }
import ./routing { Refusal, Row, Table }
import ./syntax { Mistake }

pub type Problem =
  | unreadable(row: Int, Mistake)
  | declared_twice(row: Int, Field, first_row: Int)
  | undeclared(Field)
  | refused(row: Int, Refusal)

// The problems are in the order of their rows, and those that have no row come last.
pub data Rejected { problems: List<Problem> }

data Declaration { row: Int, range: Range }

// What the text says, before its routes are checked.
type Draft {
  declarations: Map<Field, Declaration> = Map(),
  rows: List<Row> = [],
  problems: List<Problem> = [],
}

pub fn load(text: Str) -> Table fails Rejected {
  // No row is skipped to get a table.
  claim if succeeds { syntax.parse_row never failed and Table.add never failed }
  claim if succeeds {
    every syntax.parse_row(_) returned statement {
      if statement is :route(route) { result.rows.get(route.line)?.route == route }
    }
  }

  var draft = Draft {}
  for index, line in text.lines() {
    invariant if draft.problems.is_empty() { syntax.parse_row never failed }
    invariant every syntax.parse_row(_) returned statement {
      if statement is :route(route) { draft.rows.any(row => row.route == route) }
    }

    draft.read_row(index + 1, line)
  }

  for field in Field.all {
    invariant if draft.problems.is_empty() { syntax.parse_row never failed }

    if not draft.declarations.has(field) { draft.problems.push(:undeclared(field)) }
  }

  var loaded = Table.new(draft.ranges() else fail rejection(draft.problems))
  for index, row in draft.rows {
    invariant if draft.problems.is_empty() {
      syntax.parse_row never failed and Table.add never failed
    }

    invariant if draft.problems.is_empty() {
      every earlier in draft.rows[..index] { loaded.rows.get(earlier.route.line) == earlier }
    }

    loaded.add(row) catch refusal { draft.problems.push(:refused(row.number, refusal)) }
  }

  if not draft.problems.is_empty() { fail rejection(draft.problems) }
  loaded
}

fn Draft.read_row(edit self, row: Int, text: Str) {
  statement = syntax.parse_row(text) catch mistake {
    @problems.push(:unreadable(row, mistake))
    return
  }

  match statement {
    :blank => {}
    :route(route) => @rows.push(Row { number: row, route })
    :declaration(field, range) => if @declarations.get(field) is some(first) {
      @problems.push(:declared_twice(row, field, first.row))
    } else {
      @declarations[field] = Declaration { row, range }
    }
  }
}

fn Draft.ranges(self) -> Ranges? {
  Ranges {
    lines: try @declarations.get(:line)?.range,
    cores: try @declarations.get(:core)?.range,
    priorities: try @declarations.get(:priority)?.range,
  }
}

fn rejection(problems: [Problem]) -> Rejected {
  Rejected {
    problems: problems.sorted_by(problem => match problem {
      :unreadable(row, _) | :declared_twice(row, _, _) | :refused(row, _) => row
      :undeclared(_) => Int.max_value()
    }),
  }
}
