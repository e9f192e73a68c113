import ./samples { route, table_of }

test "a route takes the place of its line's, or else comes last" {
  edges = [route(255, 2, 7), route(32, 0, 1)]
  expect table_of(edges).routes() == edges

  var table = table_of(edges)
  table.put(Entry { origin: :command_line, route: route(255, 1, 3) })
  expect table.routes() == [route(255, 1, 3), route(32, 0, 1)]
}

test "an origin is spelled as its row, or as the option" {
  expect Origin.row(5).spelled() == "row 5"
  expect Origin.command_line.spelled() == "--route"
}
