import unicode
import ./messages
import ./model {
  AnyRow, Few, model_faults, model_entries, spelled_table, usual_ranges, without_bad_rows,
}
import ./routes { Route, Trigger }
import ./samples { declarations, route }

// Rows

test "rows are numbered as an editor numbers the file's lines" {
  ending = each("\n", "\r\n")
  text = "\u{feff}{declarations}\n# UART\n40 1 5 level-high\n33 0 1 level-low".replace("\n", ending)
  table = load(text).table
  expect table.ranges == Ranges {
    lines: Range { low: 32, high: 255 },
    cores: Range { low: 0, high: 3 },
    priorities: Range { low: 1, high: 7 },
  }

  expect table.entries.values() == [
    Entry { origin: :row(6), route: route(40, 1, 5) },
    Entry { origin: :row(7), route: route(33, 0, 1, :level_low) },
  ]
}

// This goes by Unicode's tables, and not by the parser's list.
fn may_end_a_line(c: Char) -> Bool {
  c.is_space() and c != '\t' and unicode.category(c) is not :space_separator
}

test "no character that may end a line hides a route, and a comment may hold any other" {
  for code in 0..=0xffff {
    c = Char.of(u32(code)) else continue
    text = "{declarations}32 0 1 level-low # timer{c}33 0 1 level-low"
    count = some(load(text).table.entries.size) catch _ { none }
    expected: Int? = if c == '\n' { 2 } else if may_end_a_line(c) { none } else { 1 }
    expect (code, count) == (code, expected)
  }
}

test "every bad row is reported, in order" {
  text = "{declarations}32 0 1 level-low\n0x20 1 1 level-low\nnonsense\n33 0 8 level-low"
  expect load(text) fails Rejected {
    problems: [
      :listed_twice(5, 32, 4),
      :unreadable(6, :bad_shape),
      :refused(7, :out_of_range(:priority, 8, _)),
    ],
  }
}

// Declared ranges

test "each range has to be declared, and only once" {
  expect load("") fails Rejected {
    problems: [:undeclared(:line), :undeclared(:core), :undeclared(:priority)],
  }

  expect load("lines 0-9\npriorities 0-9\n1 0 0 level-low") fails Rejected {
    problems: [:undeclared(:core)],
  }

  expect load("{declarations}cores 0-9") fails Rejected { problems: [:declared_twice(4, :core, 2)] }
}

test "a range applies to the routes above it too" {
  expect load("40 4 5 level-high\n{declarations}") fails Rejected {
    problems: [:refused(1, :out_of_range(:core, 4, _))],
  }
}

// Routes and spans

test "a table may have no routes" { expect load(declarations).table.entries.is_empty() }

test "a table is accepted, with all its routes, exactly when it keeps the rules" (
  written: List<(Few, Few, Few, Trigger)>,
) {
  var text = "lines 0-8\ncores 0-7\npriorities 1-9\n", listed = List<Route>()
  for (line, core, priority, trigger) in written {
    text.add("{line} {core} {priority} {trigger.word}\n")
    listed.push(Route { line, core, priority, trigger })

    is_in_range = listed.all(one => one.line <= 8 and one.core <= 7 and one.priority >= 1)
    is_unique = listed.all(one => listed.count(other => other.line == one.line) == 1)
    if is_in_range and is_unique {
      expect load(text).table.routes() == listed
    } else {
      expect load(text) fails Rejected { .. }
    }
  }
}

test "a line that's listed twice is rejected, even with the same route" {
  again = each("40 0 1 level-high", "40 2 5 level-high")
  expect load("{declarations}40 0 1 level-high\n41 0 1 level-high\n{again}") fails Rejected {
    problems: [:listed_twice(6, 40, 4)],
  }
}

test "a line that's listed again is reported, even if its first row is out of range" {
  expect load("{declarations}32 4 1 level-low\n32 0 1 level-low") fails Rejected {
    problems: [:refused(4, :out_of_range(:core, 4, _)), :listed_twice(5, 32, 4)],
  }
}

test "a span routes each of its lines, where it's written" {
  expect load(
    "{declarations}50 0 1 level-high\n40-41 1 3 level-high\n33-33 2 1 level-high"
  ).table.entries.values()
    == [
      Entry { origin: :row(4), route: route(50, 0, 1) },
      Entry { origin: :row(5), route: route(40, 1, 3) },
      Entry { origin: :row(5), route: route(41, 1, 3) },
      Entry { origin: :row(6), route: route(33, 2, 1) },
    ]
}

test "a span is refused for its lowest line that's out of range" {
  (span, line) = each(("30-300", u32(30)), ("255-256", u32(256)), ("300-400", u32(300)))
  expect load("{declarations}{span} 9 9 level-low") fails Rejected {
    problems: [:refused(4, :out_of_range(:line, line, Range { low: 32, high: 255 }))],
  }
}

// Reserved rows

test "reserved rows may overlap, but have to be in range" {
  expect load("{declarations}reserved 32-255\nreserved 40\nreserved 40").table.entries.is_empty()
  expect load("{declarations}reserved 250-300\n251 0 1 level-low\nreserved 31") fails Rejected {
    problems: [
      :refused(4, :out_of_range(:line, 256, _)),
      :refused(5, :reserved(251, 4)),
      :refused(6, :out_of_range(:line, 31, _)),
    ],
  }
}

test "an accepted table keeps its reserved rows, in written order" {
  expect load("reserved 50-59\n{declarations}40 0 1 level-low\nreserved 33").reservations == [
    Reservation { row: 1, lines: Range { low: 50, high: 59 } },
    Reservation { row: 6, lines: Range.single(33) },
  ]
}

// The limit on routes

const widest = "lines 0-0xffffffff\ncores 0-0\npriorities 0-0\n"

test "a span of one line counts toward the limit, and the widest is refused at once" {
  spans =
    each("0-999999 0 0 level-low\n1000000-1000000 0 0 level-low", "0-0xffffffff 0 0 level-low")
  expect load(widest + spans) fails Rejected { problems: [:too_many_routes] }
}

test "only a table that's otherwise good has too many routes" {
  expect load("{widest}0-0xffffffff 0 0 level-low\nnonsense") fails Rejected {
    problems: [:unreadable(5, _)],
  }
}

// Any table, against the model

fn reported_faults(text: Str) -> List<Text> {
  _ = load(text) catch rejected { return rejected.problems.map(messages.describe_problem) }
  []
}

test "the rows that are reported are those at fault, once each and in order" (drawn: List<AnyRow>) {
  rows = each(drawn, drawn + usual_ranges, usual_ranges + drawn)
  expect reported_faults(spelled_table(rows)) == model_faults(rows)
}

test "without its bad rows, a table has the model's routes in order" (drawn: List<AnyRow>) {
  rows = without_bad_rows(each(drawn + usual_ranges, usual_ranges + drawn))
  expect load(spelled_table(rows)).table.entries.values() == model_entries(rows)
}
