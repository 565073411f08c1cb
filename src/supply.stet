// Which pipes are connected to a source, given each valve's position.
import ./network { Exit, Network, Pipe, Position, are_ends }

part proofs/supply

// How the search first came to a junction.
pub type Feed = source(Size) | neighbor(Size, Size?)

pub type Supply {
  // A junction that has no feed is dry.
  pub readonly feeds: List<Feed?>,
}

// The junctions that water passes through, in order.
pub spec data Route { junctions: List<Int> }

// Whether a pipe or an open valve lies between two junctions.
pub spec fn are_joined(network: Network, positions: [Position], a: Int, b: Int) -> Bool {
  (any pipe in network.pipes { are_ends(pipe.from, pipe.to, a, b) })
    or any at, valve in network.valves {
      positions.get(at) == :open and are_ends(valve.from, valve.to, a, b)
    }
}

// Whether the route starts at a source, and takes only pipes and open valves to this junction.
pub spec fn leads_to(network: Network, positions: [Position], route: [Int], junction: Int) -> Bool {
  route.size > 0
    and route[route.size - 1] == junction
    and (any source in network.sources { source.junction == route[0] })
    and every at in 1..route.size { are_joined(network, positions, route[at - 1], route[at]) }
}

pub spec fn has_open_route(network: Network, positions: [Position], junction: Int) -> Bool {
  opaque
  any route: Route { leads_to(network, positions, route.junctions, junction) }
}

pub spec fn is_live(network: Network, positions: [Position], pipe: Size) -> Bool {
  pipe < network.pipes.size
    and (has_open_route(network, positions, network.pipes[pipe].from)
      or has_open_route(network, positions, network.pipes[pipe].to))
}

// Searches outward from all the sources at once, so each junction's feed is on a shortest route.
pub fn find(network: Network, positions: [Position]) -> Supply {
  require positions.size == network.valves.size
  claim result.feeds.size == network.exits.size
  claim every junction, feed in result.feeds {
    (feed is not none) == has_open_route(network, positions, junction)
  }

  var feeds = List<Feed?>.filled(network.exits.size, none), queue = List<Size>()
  for at, source in network.sources {
    if feeds[source.junction] is not none { continue }
    proof route_starts(network, positions, at)
    feeds[source.junction] = :source(at)
    queue.push(source.junction)
  }

  var next = 0
  while next < queue.size {
    invariant is_sound(network, positions, feeds) and lists_the_fed(queue, feeds)
    invariant 0 <= next <= queue.size and feeds_sources(network, feeds)

    // Once the queue runs out, this says that no open way leads to a junction that was missed.
    invariant every done in 0..next { is_explored(network, positions, feeds, queue[done]) }

    from = queue[next]
    for at, exit in network.exits[from] {
      invariant every done in 0..next { is_explored(network, positions, feeds, queue[done]) }
      invariant every earlier in 0..at {
        is_followed(network.exits[from][earlier], positions, feeds)
      }

      if feeds[exit.to] is not none or not is_passable(exit, positions) { continue }
      proof route_goes_on(network, positions, from, exit.to)
      feeds[exit.to] = :neighbor(from, exit.valve)
      queue.push(exit.to)
    }

    next += 1
  }

  proof no_route_is_missed(network, positions, feeds)
  Supply { feeds }
}

// Returns whether each junction is joined to this one by pipes and open valves.
pub fn stretch(network: Network, positions: [Position], start: Size) -> List<Bool> {
  require positions.size == network.valves.size
  claim start < result.size and result[start] and is_sealed(network, positions, result)
  claim every junction, is_in in result {
    if is_in and has_open_route(network, positions, junction) {
      has_open_route(network, positions, start)
    }
  }

  var is_joined = List.filled(network.exits.size, false), queue: List<Size> = [start]
  is_joined[start] = true
  var next = 0
  while next < queue.size {
    invariant 0 <= next <= queue.size
      and is_joined.size == network.exits.size
      and is_inside(is_joined, start)
    invariant every junction in queue { is_inside(is_joined, junction) }
    invariant every junction, is_in in is_joined {
      if is_in { queue.has(junction) }
    }

    invariant every done in 0..next { has_no_way_out(network, positions, is_joined, queue[done]) }

    from = queue[next]
    for at, exit in network.exits[from] {
      invariant every earlier in 0..at {
        leads_inside(network.exits[from][earlier], positions, is_joined)
      }

      if is_joined[exit.to] or not is_passable(exit, positions) { continue }
      proof if has_open_route(network, positions, exit.to) {
        route_goes_on(network, positions, exit.to, from)
      }

      is_joined[exit.to] = true
      queue.push(exit.to)
    }

    next += 1
  }

  is_joined
}

fn is_passable(exit: Exit, positions: [Position]) -> Bool {
  if exit.valve is some(valve) { positions[valve] == :open } else { true }
}

pub fn Supply.reaches(self, pipe: Pipe) -> Bool {
  @feeds[pipe.from] is not none or @feeds[pipe.to] is not none
}

// One way that water gets to a pipe: its source, and the valves on the way, nearest the pipe first.
pub data Feeder { source: Size, valves: List<Size> }

pub fn Supply.feeder(self, pipe: Pipe) -> Feeder {
  require @reaches(pipe)

  var junction = pipe.from, valves = List<Size>()
  loop {
    match @feeds[junction]
        else panic("water reaches both ends of a pipe, and all the way to them") {
      :source(source) => return Feeder { source, valves }
      :neighbor(upstream, through) => {
        if through is some(valve) { valves.push(valve) }
        junction = upstream
      }
    }
  }
}
