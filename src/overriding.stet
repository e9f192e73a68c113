// Reads the values of --route, and puts their routes in a table that has been accepted.
import ./loading { Loaded, Reservation }
import ./overlaps
import ./refusals { Refusal }
import ./routes { Range, Ranges, Route }
import ./routing { Entry, Table }
import ./syntax { Mistake, route_meant }

// Why a --route can't be used.
pub type Unusable =
  | unreadable(value: Text, Mistake)
  | given_twice(line: u32)
  | refused(Route, Refusal)

pub spec fn are_routes_of(values: [Text], routes: [Route]) -> Bool {
  routes.size == values.size
    and every index, value in values { route_meant(value) == routes[index] }
}

pub spec fn have_own_lines(routes: [Route]) -> Bool {
  every later in 0..routes.size {
    every earlier in 0..later { routes[earlier].line != routes[later].line }
  }
}

pub fn read_routes(values: [Text]) -> List<Route> fails Unusable {
  claim if succeeds { are_routes_of(values, result) and have_own_lines(result) }

  // Good values are never refused.
  claim if fails {
    any later, value in values {
      route_meant(value) is none or any earlier in 0..later {
        route_meant(values[earlier])?.line == route_meant(value)?.line
      }
    }
  }

  var routes = List<Route>(), lines = Set<u32>()
  for index, value in values {
    invariant are_routes_of(values[..index], routes) and have_own_lines(routes)
    invariant every line: u32 {
      lines.has(line) == any route in routes { route.line == line }
    }

    route = syntax.parse_route(value) catch mistake { fail Unusable.unreadable(value, mistake) }
    if lines.has(route.line) { fail Unusable.given_twice(route.line) }
    lines.add(route.line)
    routes.push(route)
  }

  routes
}

// `overridden` has these routes, and the table's for every other line. The table's lines keep their
// places, and the new ones follow in order.
pub spec fn is_overridden(table: Table, routes: [Route], overridden: Table) -> Bool {
  lines = routes.map(route => route.line)
  overridden.ranges == table.ranges
    and (every route in routes {
      overridden.entries.get(route.line) == Entry { origin: :command_line, route }
    })
    and (every line: u32 {
      lines.has(line) or overridden.entries.get(line) == table.entries.get(line)
    })
    and overridden.entries.keys()
      == table.entries.keys() + lines.filter(line => not table.entries.has(line))
}

spec fn is_usable(ranges: Ranges, reservations: [Reservation], route: Route) -> Bool {
  ranges.allow(route)
    and every reservation in reservations { not reservation.lines.has(route.line) }
}

pub fn apply(take loaded: Loaded, routes: [Route]) -> Table fails Unusable {
  proved require have_own_lines(routes)
  claim if succeeds { is_overridden(loaded.table, routes, result) }
  claim if succeeds and routes.is_empty() { identical(result, loaded.table) }
  claim succeeds
    == every route in routes { is_usable(loaded.table.ranges, loaded.reservations, route) }

  // The table is moved, and not copied, so the invariants need a name for what it was.
  spec table = loaded.table
  var overridden = take loaded.table
  reservations = loaded.reservations
  reserved = overlaps.with_others(
    routes.map(route => Range.single(route.line)),
    reservations.map(reservation => reservation.lines),
  )

  for index, route in routes {
    invariant is_overridden(table, routes[..index], overridden)

    // So it only succeeds if every route is usable.
    invariant every done in routes[..index] { is_usable(table.ranges, reservations, done) }

    lines = Range.single(route.line)
    if refusals.of_routes(lines, route.settings(), overridden.ranges) is some(refusal) {
      fail Unusable.refused(route, refusal)
    }

    if reserved.get(index) is some(overlap) {
      fail Unusable.refused(route, :reserved(route.line, reservations[overlap.first].row))
    }

    overridden.put(Entry { origin: :command_line, route })
  }

  overridden
}
