import ./routes { Route }
import ./samples { board_ranges, route }

fn on_board(tried: Route) -> Refusal? {
  of_routes(Range.single(tried.line), tried.settings(), board_ranges)
}

test "both ends of each range are allowed" {
  expect on_board(each(route(255, 2, 7), route(32, 0, 1))) is none
}

test "a number just outside its range is refused" {
  Ranges { lines, cores, priorities } = board_ranges
  expect on_board(route(31, 0, 1)) == Refusal.out_of_range(:line, 31, lines)
  expect on_board(route(256, 0, 1)) == Refusal.out_of_range(:line, 256, lines)
  expect on_board(route(32, 3, 1)) == Refusal.out_of_range(:core, 3, cores)
  expect on_board(route(32, 0, 0)) == Refusal.out_of_range(:priority, 0, priorities)
  expect on_board(route(32, 0, 8)) == Refusal.out_of_range(:priority, 8, priorities)
}
