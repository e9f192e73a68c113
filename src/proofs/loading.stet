// What's known of a draft partway through reading a text.
part of loading

// The draft has what the first `count` lines say, and nothing that isn't in the text.
spec fn Draft.is_reading_of(self, lines: [Str], count: Int) -> Bool {
  0 <= count <= lines.size
    and is_in_order(@rows)
    and has_problems(lines, @problems)
    and (every row in @rows { row.number <= count and is_written(lines, row) })
    and (every field, first in @declarations {
      1 <= first.row <= count
        and meaning(lines[first.row - 1]) == some(:declaration(field, first.range))
    })
    and (every at in 0..count { @has_read(lines[at], at + 1) })
}

spec fn Draft.has_read(self, line: [u8], number: Int) -> Bool {
  match meaning(line) {
    none => not @problems.is_empty()
    some(:blank) => true
    some(:declaration(field, _)) =>
      @declarations.get(field) is some(first) and (first.row == number or not @problems.is_empty())
    some(:route(route)) => any row in @rows { row.number == number and row.route == route }
  }
}
