// Why `load` keeps its claims. In order, this says what's known of a draft as a text is read, why
// the problems that are found in it are real, which lines the default gets and how many those are,
// and why the expanded blocks are the text's table, in the right order. The last lemma,
// `draft_stands_for_text`, gathers all that for `load`.
part of loading

// The draft has what the first `count` rows say, and nothing that isn't in the text.
spec fn Draft.is_reading_of(self, rows: [Str], count: Int) -> Bool {
  0 <= count <= rows.size
    and (every later in 0..@blocks.size {
      every earlier in 0..later { @blocks[earlier].row < @blocks[later].row }
    })
    and has_problems(rows, @problems)
    and (every block in @blocks { block.row <= count and block_in(rows, block.row) == block })
    and (every reservation in @reservations {
      statement_in(rows, reservation.row) == some(:reserved(reservation.lines))
    })
    and (if @default is some(first) {
      first.row <= count and statement_in(rows, first.row) == some(:default(first.settings))
    })
    and @span_routes == rows[..count].sum(text => span_size(text))
    and (every field, first in @declarations {
      1 <= first.row <= count
        and meaning(rows[first.row - 1]) == some(:declaration(field, first.range))
    })
    and (every at in 0..count { @has_read(rows, at + 1) })
}

spec fn Draft.has_read(self, rows: [Str], row: Int) -> Bool {
  match statement_in(rows, row) {
    none => not @problems.is_empty()
    some(:blank) => true
    some(:declaration(field, _)) =>
      @declarations.get(field) is some(first) and (first.row == row or not @problems.is_empty())
    some(:route(_) | :span(_, _)) => any block in @blocks { block.row == row }
    some(:reserved(_)) => any reservation in @reservations { reservation.row == row }
    some(:default(_)) => @default is some(first) and (first.row == row or not @problems.is_empty())
  }
}

spec fn block_in(rows: [Str], row: Int) -> Block? {
  match statement_in(rows, row) {
    some(:route(route)) => Block {
      row,
      lines: Range { low: route.line, high: route.line },
      settings: route.settings(),
    }
    some(:span(range, settings)) => Block { row, lines: range, settings }
    else => none
  }
}

spec fn Draft.has_ranges(self, ranges: Ranges) -> Bool {
  every field: Field { @declarations.get(field)?.range == ranges.range(field) }
}

spec fn Block.gives(self, entry: Entry) -> Bool {
  entry.origin == :row(@row)
    and @lines.has(entry.route.line)
    and entry.route == @settings.route(entry.route.line)
}

// `has_problem`, in terms of the draft and not of the text.
spec fn Draft.has_fault(self, ranges: Ranges, problem: Problem) -> Bool {
  match problem {
    :refused(row, :out_of_range(field, number, range)) => range == ranges.range(field)
      and not range.has(number)
      and ((any block in @blocks {
        block.row == row
          and ((field is :line and block.lines.has(number))
            or is_setting(block.settings, field, number))
      })
        or (any reservation in @reservations {
          reservation.row == row and field is :line and reservation.lines.has(number)
        })
        or (@default is some(default)
          and default.row == row
          and is_setting(default.settings, field, number)))
    :listed_twice(row, line, first) => any index, block in @blocks {
      block.row == row
        and block.lines.has(line)
        and any at in 0..index { @blocks[at].row == first and @blocks[at].lines.has(line) }
    }
    :refused(row, :reserved(line, reserving)) => (any block in @blocks {
      block.row == row and block.lines.has(line)
    })
      and any reservation in @reservations {
        reservation.row == reserving and reservation.lines.has(line)
      }
    else => false
  }
}

spec fn Draft.avoids_reserved(self, block: Block) -> Bool {
  every reservation in @reservations { overlaps.are_apart(block.lines, reservation.lines) }
}

spec fn Draft.reserves_within(self, declared: Range) -> Bool {
  every reservation in @reservations {
    declared.has(reservation.lines.low) and declared.has(reservation.lines.high)
  }
}

spec fn Draft.defaults_within(self, ranges: Ranges) -> Bool {
  if @default is some(default) {
    ranges.cores.has(default.settings.core) and ranges.priorities.has(default.settings.priority)
  }
}

spec fn Draft.taken(self) -> [Range] {
  @blocks.map(block => block.lines) + @reservations.map(reservation => reservation.lines)
}

// These are the default's blocks, which have just the declared lines that aren't taken.
spec fn Draft.leaves(self, declared: Range, defaulted: [Block]) -> Bool {
  default = @default else return defaulted.size == 0
  (every block in defaulted {
    block.row == default.row and block.settings == default.settings
  })
    and (every line: u32 {
      (any block in defaulted { block.lines.has(line) })
        == (declared.has(line) and overlaps.is_free(@taken(), line))
    })
    and (every later in 0..defaulted.size {
      every earlier in 0..later { defaulted[earlier].lines.high < defaulted[later].lines.low }
    })
    and defaulted.sum(block => block.lines.size())
      == overlaps.count_free(@taken(), declared.low, declared.high + 1)
}

spec fn Block.is_within(self, ranges: Ranges) -> Bool {
  ranges.allow(@settings.route(@lines.low)) and ranges.lines.has(@lines.high)
}

// No block is out of range, and no two share a line.
spec fn fit_together(blocks: [Block], ranges: Ranges) -> Bool {
  (every block in blocks { block.is_within(ranges) }) and every later in 0..blocks.size {
    every earlier in 0..later {
      overlaps.are_apart(blocks[earlier].lines, blocks[later].lines)
    }
  }
}

proof fn default_fits(draft: Draft, ranges: Ranges, defaulted: [Block]) {
  require fit_together(draft.blocks, ranges),
    draft.defaults_within(ranges),
    draft.leaves(ranges.lines, defaulted)
  claim fit_together(draft.blocks + defaulted, ranges)

  prove every gap in defaulted { gap.is_within(ranges) } by {
    gap_is_free(draft, ranges.lines, defaulted, gap, gap.lines.low)
    gap_is_free(draft, ranges.lines, defaulted, gap, gap.lines.high)
  }

  prove every gap in defaulted {
    every block in draft.blocks { overlaps.are_apart(block.lines, gap.lines) }
  } by {
    gap_is_free(draft, ranges.lines, defaulted, gap, max(gap.lines.low, block.lines.low))
  }
}

proof fn gap_is_free(draft: Draft, declared: Range, defaulted: [Block], gap: Block, line: u32) {
  require draft.leaves(declared, defaulted), defaulted.has(gap)
  claim if gap.lines.has(line) {
    declared.has(line) and every block in draft.blocks { not block.lines.has(line) }
  }

  prove if gap.lines.has(line) { overlaps.is_free(draft.taken(), line) }
}

proof fn left_is_free(rows: [Str], draft: Draft, line: u32) {
  require draft.is_reading_of(rows, rows.size)
  claim is_left(rows, line) == overlaps.is_free(draft.taken(), line)

  prove is_left(rows, line)
    == ((every block in draft.blocks { not block.lines.has(line) })
      and every reservation in draft.reservations { not reservation.lines.has(line) })
}

proof fn count_is_right(rows: [Str], draft: Draft, ranges: Ranges, defaulted: [Block]) {
  require draft.is_reading_of(rows, rows.size), draft.leaves(ranges.lines, defaulted)
  claim draft.span_routes + defaulted.sum(block => block.lines.size())
    == bulk_routes(rows, ranges.lines)

  declared = range_list(ranges.lines.low, ranges.lines.high + 1)
  prove every line in declared {
    is_left(rows, u32(line)) == overlaps.is_free(draft.taken(), line)
  } by {
    left_is_free(rows, draft, u32(line))
  }
}

// The table has the block's routes for the lines below `end`.
spec fn has_block(table: Table, block: Block, end: Int) -> Bool {
  every line: u32 {
    if block.lines.low <= line < end { has_route(table, block.row, block.settings.route(line)) }
  }
}

// The table has just these blocks' routes, and keeps their order.
spec fn is_expansion(blocks: [Block], table: Table) -> Bool {
  (every block in blocks { has_block(table, block, block.lines.high + 1) })
    and (every _, entry in table.entries {
      any block in blocks { block.gives(entry) }
    })
    and every last: Int {
      if are_in_order(last, blocks) { is_sorted_with(last, table.entries.values()) }
    }
}

// The order is by row and then by line, but row `last` comes after all the others.
spec fn precedes(last: Int, row: Int, line: u32, other_row: Int, other_line: u32) -> Bool {
  if row == other_row {
    line < other_line
  } else {
    row != last and (row < other_row or other_row == last)
  }
}

spec fn are_in_order(last: Int, blocks: [Block]) -> Bool {
  every later, block in blocks {
    every earlier in 0..later {
      precedes(last, blocks[earlier].row, blocks[earlier].lines.high, block.row, block.lines.low)
    }
  }
}

spec fn is_sorted_with(last: Int, entries: [Entry]) -> Bool {
  every later, entry in entries {
    every earlier in 0..later {
      entries[earlier].origin is :row(above)
        and entry.origin is :row(row)
        and precedes(last, above, entries[earlier].route.line, row, entry.route.line)
    }
  }
}

proof fn table_is_right(rows: [Str], draft: Draft, defaulted: [Block], table: Table) {
  require draft.is_reading_of(rows, rows.size),
    draft.problems.is_empty(),
    draft.has_ranges(table.ranges)
  require every block in draft.blocks { draft.avoids_reserved(block) }
  require draft.reserves_within(table.ranges.lines), draft.defaults_within(table.ranges)
  require draft.leaves(table.ranges.lines, defaulted), is_expansion(draft.blocks + defaulted, table)
  claim is_table_of(rows, table)

  prove every line: u32 { is_left(rows, line) == overlaps.is_free(draft.taken(), line) } by {
    left_is_free(rows, draft, line)
  }

  prove every block in draft.blocks { has_block(table, block, block.lines.high + 1) }

  prove every row in 1..=rows.size { is_in_table(rows, row, table) } by {
    prove draft.has_read(rows, row)
    cases statement_in(rows, row) else :blank
  }
}

proof fn order_is_right(rows: [Str], draft: Draft, defaulted: [Block], table: Table) {
  require draft.is_reading_of(rows, rows.size), draft.problems.is_empty()
  require draft.leaves(table.ranges.lines, defaulted), is_expansion(draft.blocks + defaulted, table)
  claim is_in_order(rows, table.entries.values())

  last = draft.default?.row else 0
  prove every block in draft.blocks { block.row != last and not is_default(rows, block.row) }
  prove are_in_order(last, draft.blocks + defaulted)
}

proof fn bases_are_clear(text: [u8]) {
  require meaning(text) is not none
  claim has_clear_bases(text)
}

// None of the checks in `load` found a problem.
spec fn Draft.is_good(self, ranges: Ranges) -> Bool {
  @problems.is_empty()
    and @has_ranges(ranges)
    and fit_together(@blocks, ranges)
    and (every block in @blocks { @avoids_reserved(block) })
    and @reserves_within(ranges.lines)
    and @defaults_within(ranges)
}

// What each step of `load` finds out from the draft is true of the text.
proof fn draft_stands_for_text(rows: [Str], draft: Draft) {
  require draft.is_reading_of(rows, rows.size)
  claim every ranges: Ranges, problem: Problem {
    if draft.has_ranges(ranges) and draft.has_fault(ranges, problem) { has_problem(rows, problem) }
  }

  claim every ranges: Ranges, defaulted: [Block] {
    if draft.is_good(ranges) and draft.leaves(ranges.lines, defaulted) {
      draft.span_routes + defaulted.sum(block => block.lines.size())
          == bulk_routes(rows, ranges.lines)
        and fit_together(draft.blocks + defaulted, ranges)
    }
  } by {
    count_is_right(rows, draft, ranges, defaulted)
    default_fits(draft, ranges, defaulted)
  }

  claim every defaulted: [Block], table: Table {
    if draft.is_good(table.ranges)
        and draft.leaves(table.ranges.lines, defaulted)
        and is_expansion(draft.blocks + defaulted, table) {
      is_table_of(rows, table) and is_in_order(rows, table.entries.values())
    }
  } by {
    table_is_right(rows, draft, defaulted, table)
    order_is_right(rows, draft, defaulted, table)
  }

  claim if draft.problems.is_empty() {
    every text in rows { has_clear_bases(text) }
  } by {
    prove every at, text in rows { has_clear_bases(text) } by { bases_are_clear(text) }
  }
}
