import ./samples { route }

test "routes are read in the order given" {
  expect read_routes([]) == []
  expect read_routes(["45 2 1 level-high", "0x2c 0 7 level-high"])
    == [route(45, 2, 1), route(44, 0, 7)]
}

test "a line can't be given twice, however it's spelled and even alike" {
  again = each("44 2 1 level-low", "0x2c 2 1 level-low", "044 0 7 edge-rising")
  expect read_routes(["44 2 1 level-low", "45 2 1 level-low", again]) fails Unusable.given_twice(44)
}

test "the first value that can't be used is the one that's reported" {
  good = "44 2 1 level-low"
  expect read_routes([good, "44", good]) fails Unusable.unreadable("44", :not_one_route)
  expect read_routes([good, good, "44"]) fails Unusable.given_twice(44)
}
