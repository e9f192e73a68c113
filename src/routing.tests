import ./samples { board_ranges, route, table_of }

test "both ends of each range are allowed" {
  edges = [route(255, 2, 7), route(32, 0, 1)]
  expect table_of(edges).routes() == edges
}

test "a number just outside its range is refused" {
  expect table_of([route(31, 0, 1)]) fails Refusal.out_of_range(:line, 31, board_ranges.lines)
  expect table_of([route(256, 0, 1)]) fails Refusal.out_of_range(:line, 256, board_ranges.lines)
  expect table_of([route(32, 3, 1)]) fails Refusal.out_of_range(:core, 3, board_ranges.cores)
  expect table_of([route(32, 0, 0)]) fails Refusal.out_of_range(
    :priority,
    0,
    board_ranges.priorities,
  )
  expect table_of([route(32, 0, 8)]) fails Refusal.out_of_range(
    :priority,
    8,
    board_ranges.priorities,
  )
}

test "a line that's listed twice is refused, even with the same route" {
  first = Row { origin: :row(1), route: route(40, 0, 1) }
  again = each(route(40, 0, 1), route(40, 2, 5))
  expect table_of([first.route, route(41, 0, 1), again]) fails Refusal.listed_twice(first)
}

test "an origin is spelled as its row, or as the option" {
  expect Origin.row(5).spelled() == "row 5"
  expect Origin.command_line.spelled() == "--route"
}
