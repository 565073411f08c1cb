// Why the search finds just the junctions that have an open route.
part of supply

spec fn is_fed(feeds: [Feed?], junction: Int) -> Bool {
  0 <= junction < feeds.size and feeds[junction] is not none
}

spec fn is_sound(network: Network, positions: [Position], feeds: [Feed?]) -> Bool {
  feeds.size == network.exits.size and every junction, feed in feeds {
    if feed is not none { has_open_route(network, positions, junction) }
  }
}

spec fn lists_the_fed(queue: [Size], feeds: [Feed?]) -> Bool {
  (every junction in queue { is_fed(feeds, junction) }) and every junction, feed in feeds {
    if feed is not none { queue.has(junction) }
  }
}

spec fn feeds_sources(network: Network, feeds: [Feed?]) -> Bool {
  every source in network.sources { is_fed(feeds, source.junction) }
}

spec fn is_followed(exit: Exit, positions: [Position], feeds: [Feed?]) -> Bool {
  is_fed(feeds, exit.to) or (exit.valve is some(valve) and positions.get(valve) != :open)
}

spec fn is_explored(
  network: Network,
  positions: [Position],
  feeds: [Feed?],
  junction: Int,
) -> Bool {
  0 <= junction < network.exits.size
    and every exit in network.exits[junction] { is_followed(exit, positions, feeds) }
}

// No open pipe or valve leads from a junction that's fed to one that isn't.
spec fn is_closed(network: Network, positions: [Position], feeds: [Feed?]) -> Bool {
  every junction, feed in feeds {
    if feed is not none { is_explored(network, positions, feeds, junction) }
  }
}

proof fn is_witness(network: Network, positions: [Position], route: Route, junction: Int) {
  require leads_to(network, positions, route.junctions, junction)
  claim has_open_route(network, positions, junction)
}

pub proof fn route_starts(network: Network, positions: [Position], source: Size) {
  require source < network.sources.size
  claim has_open_route(network, positions, network.sources[source].junction)

  junction = network.sources[source].junction
  is_witness(network, positions, Route { junctions: [junction] }, junction)
}

proof fn route_goes_on(network: Network, positions: [Position], from: Int, to: Int) {
  require has_open_route(network, positions, from) and are_joined(network, positions, from, to)
  claim has_open_route(network, positions, to)

  prove every route: Route {
    if leads_to(network, positions, route.junctions, from) {
      has_open_route(network, positions, to)
    }
  } by {
    is_witness(network, positions, Route { junctions: route.junctions + [to] }, to)
  }
}

proof fn water_crosses(
  network: Network,
  positions: [Position],
  feeds: [Feed?],
  from: Int,
  to: Int,
) {
  require is_closed(network, positions, feeds) and is_fed(feeds, from)
  require are_joined(network, positions, from, to)
  claim is_fed(feeds, to)
}

proof fn route_is_fed(
  network: Network,
  positions: [Position],
  feeds: [Feed?],
  route: [Int],
  junction: Int,
) {
  require feeds_sources(network, feeds) and is_closed(network, positions, feeds)
  require leads_to(network, positions, route, junction)
  claim is_fed(feeds, junction)
  decreases route.size

  if route.size > 1 {
    route_is_fed(network, positions, feeds, route[..route.size - 1], route[route.size - 2])
    water_crosses(network, positions, feeds, route[route.size - 2], junction)
  }
}

proof fn no_route_is_missed(network: Network, positions: [Position], feeds: [Feed?]) {
  require feeds_sources(network, feeds) and is_closed(network, positions, feeds)
  claim every junction, feed in feeds {
    if has_open_route(network, positions, junction) { feed is not none }
  }

  prove every junction, feed in feeds {
    if has_open_route(network, positions, junction) { feed is not none }
  } by {
    prove every route: Route {
      if leads_to(network, positions, route.junctions, junction) { is_fed(feeds, junction) }
    } by {
      route_is_fed(network, positions, feeds, route.junctions, junction)
    }
  }
}

// Whether each valve that's open in `after` was open before, or else had no water at either end.
pub spec fn opens_no_way(network: Network, before: [Position], after: [Position]) -> Bool {
  every at, valve in network.valves {
    if after.get(at) == :open and before.get(at) != :open {
      not has_open_route(network, before, valve.from)
        and not has_open_route(network, before, valve.to)
    }
  }
}

pub proof fn no_route_is_gained(
  network: Network,
  before: [Position],
  after: [Position],
  junction: Int,
) {
  require opens_no_way(network, before, after)
  claim if has_open_route(network, after, junction) { has_open_route(network, before, junction) }

  prove every route: Route {
    if leads_to(network, after, route.junctions, junction) {
      has_open_route(network, before, junction)
    }
  } by {
    route_was_open(network, before, after, route.junctions, junction)
  }
}

proof fn route_was_open(
  network: Network,
  before: [Position],
  after: [Position],
  route: [Int],
  junction: Int,
) {
  require opens_no_way(network, before, after) and leads_to(network, after, route, junction)
  claim has_open_route(network, before, junction)
  decreases route.size

  if route.size > 1 {
    route_was_open(network, before, after, route[..route.size - 1], route[route.size - 2])
    route_goes_on(network, before, route[route.size - 2], junction)
  }
}

spec fn is_inside(inside: [Bool], junction: Int) -> Bool {
  0 <= junction < inside.size and inside[junction]
}

spec fn leads_inside(exit: Exit, positions: [Position], inside: [Bool]) -> Bool {
  is_inside(inside, exit.to) or (exit.valve is some(valve) and positions.get(valve) != :open)
}

spec fn has_no_way_out(
  network: Network,
  positions: [Position],
  inside: [Bool],
  junction: Int,
) -> Bool {
  0 <= junction < network.exits.size
    and every exit in network.exits[junction] { leads_inside(exit, positions, inside) }
}

// No pipe or open valve crosses the edge of these junctions.
pub spec fn is_sealed(network: Network, positions: [Position], inside: [Bool]) -> Bool {
  inside.size == network.exits.size
    and (every pipe in network.pipes { is_inside(inside, pipe.from) == is_inside(inside, pipe.to) })
    and every at, valve in network.valves {
      if positions.get(at) == :open { is_inside(inside, valve.from) == is_inside(inside, valve.to) }
    }
}

pub proof fn sealed_is_dry(network: Network, positions: [Position], inside: [Bool], junction: Int) {
  require is_sealed(network, positions, inside) and is_inside(inside, junction)
  require every source in network.sources { not is_inside(inside, source.junction) }
  claim not has_open_route(network, positions, junction)

  // No route from a source ends inside, so none ends here.
  prove every route: Route {
    if leads_to(network, positions, route.junctions, junction) { not is_inside(inside, junction) }
  } by {
    route_stays_outside(network, positions, inside, route.junctions, junction)
  }
}

// A route starts outside, at a source, and none of its links can cross the edge.
proof fn route_stays_outside(
  network: Network,
  positions: [Position],
  inside: [Bool],
  route: [Int],
  junction: Int,
) {
  require is_sealed(network, positions, inside) and leads_to(network, positions, route, junction)
  require every source in network.sources { not is_inside(inside, source.junction) }
  claim not is_inside(inside, junction)
  decreases route.size

  if route.size > 1 {
    route_stays_outside(network, positions, inside, route[..route.size - 1], route[route.size - 2])
  }
}
