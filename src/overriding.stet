// Reads the values of --route, and puts their routes in a table that has been accepted.
import ./loading { Loaded }
import ./overlaps
import ./routes { Range, Route }
import ./routing { Refusal, Row, Table }
import ./syntax { Mistake, route_meant }

// Why a --route can't be used.
pub type Unusable =
  | unreadable(value: Text, Mistake)
  | given_twice(line: u32)
  | refused(Route, Refusal)
  | reserved(Route, reserving_row: Int)

pub spec fn are_routes_of(values: [Text], routes: [Route]) -> Bool {
  routes.size == values.size
    and every index, value in values { route_meant(value) == routes[index] }
}

pub spec fn have_own_lines(routes: [Route]) -> Bool {
  every later in 0..routes.size {
    every earlier in 0..later { routes[earlier].line != routes[later].line }
  }
}

pub fn read_routes(values: [Text]) -> List<Route> fails Unusable {
  claim if succeeds { are_routes_of(values, result) and have_own_lines(result) }

  // Good values are never refused.
  claim if fails {
    any later, value in values {
      route_meant(value) is none
        or any earlier in values[..later] { route_meant(earlier)?.line == route_meant(value)?.line }
    }
  }

  var routes = List<Route>(), lines = Set<u32>()
  for value in values {
    route = syntax.parse_route(value) catch mistake { fail Unusable.unreadable(value, mistake) }
    if lines.has(route.line) { fail Unusable.given_twice(route.line) }
    lines.add(route.line)
    routes.push(route)
  }

  routes
}

pub fn apply(take loaded: Loaded, routes: [Route]) -> Table fails Unusable {
  reserved = overlaps.with_others(
    routes.map(route => Range.single(route.line)),
    loaded.reservations.map(reservation => reservation.lines),
  )

  var routed = take loaded.routed
  for index, route in routes {
    routed.put(Row { origin: :command_line, route }) catch refusal {
      fail Unusable.refused(route, refusal)
    }

    if reserved.get(index) is some(overlap) {
      fail Unusable.reserved(route, loaded.reservations[overlap.first].row)
    }
  }

  routed
}
