// What's known of a draft partway through reading a text.
part of loading

// The draft has what the first `count` lines say, and nothing that isn't in the text.
spec fn Draft.is_reading_of(self, lines: [Str], count: Int) -> Bool {
  0 <= count <= lines.size
    and (every later in 0..@blocks.size {
      every earlier in 0..later { @blocks[earlier].row < @blocks[later].row }
    })
    and has_problems(lines, @problems)
    and (every block in @blocks { block.row <= count and block_in(lines, block.row) == block })
    and (every reservation in @reservations {
      statement_in(lines, reservation.row) == some(:reserved(reservation.lines))
    })
    and (if @default is some(first) {
      first.row <= count and statement_in(lines, first.row) == some(:default(first.settings))
    })
    and @span_routes == lines[..count].sum(line => span_size(line))
    and (every field, first in @declarations {
      1 <= first.row <= count
        and meaning(lines[first.row - 1]) == some(:declaration(field, first.range))
    })
    and (every at in 0..count { @has_read(lines, at + 1) })
}

spec fn Draft.has_read(self, lines: [Str], number: Int) -> Bool {
  match statement_in(lines, number) {
    none => not @problems.is_empty()
    some(:blank) => true
    some(:declaration(field, _)) =>
      @declarations.get(field) is some(first) and (first.row == number or not @problems.is_empty())
    some(:route(_) | :span(_, _)) => any block in @blocks { block.row == number }
    some(:reserved(_)) => any reservation in @reservations { reservation.row == number }
    some(:default(_)) =>
      @default is some(first) and (first.row == number or not @problems.is_empty())
  }
}

spec fn block_in(lines: [Str], row: Int) -> Block? {
  match statement_in(lines, row) {
    some(:route(route)) => Block {
      row,
      lines: Range { low: route.line, high: route.line },
      settings: route.settings(),
    }
    some(:span(range, settings)) => Block { row, lines: range, settings }
    else => none
  }
}
