import ./messages
import ./model {
  AnyRow, Few, Tiny, model_overridden, model_route_fault, spelled_table, usual_ranges,
  without_bad_rows,
}
import ./routes { Trigger }
import ./samples { route }

// Reading the values

test "routes are read in the order given" {
  expect read_routes([]) == []
  expect read_routes(["45 2 1 level-high", "0x2c 0 7 level-high"])
    == [route(45, 2, 1), route(44, 0, 7)]
}

test "a line can't be given twice, however it's spelled and even alike" {
  again = each("44 2 1 level-low", "0x2c 2 1 level-low", "044 0 7 edge-rising")
  expect read_routes(["44 2 1 level-low", "45 2 1 level-low", again]) fails Unusable.given_twice(44)
}

test "the first value that can't be used is the one that's reported" {
  good = "44 2 1 level-low"
  expect read_routes([good, "44", good]) fails Unusable.unreadable("44", :not_one_route)
  expect read_routes([good, good, "44"]) fails Unusable.given_twice(44)
}

// Putting the routes in a table

test "each --route is refused as the model says, or takes the model's place" (
  drawn: List<AnyRow>,
  tried: List<(Few, Tiny, Tiny, Trigger)>,
) {
  rows = without_bad_rows(usual_ranges + drawn)
  loaded = loading.load(spelled_table(rows))
  var given = List<Route>()
  for (line, core, priority, trigger) in tried {
    if given.any(earlier => earlier.line == line) { continue }
    next = Route { line, core, priority, trigger }
    overridden = apply(loaded, given + [next]) catch unusable {
      fault = model_route_fault(rows, next) else panic("a good route was refused")
      expect messages.describe_unusable(unusable) == "--route `{next.spelled()}`: {fault}"
      continue
    }

    expect model_route_fault(rows, next) is none
    given.push(next)
    expect overridden.entries.values() == model_overridden(rows, given)
  }
}
