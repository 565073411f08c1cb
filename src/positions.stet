// Where the steps leave each valve.
import ./lines { Entry }
import ./network { Network, Position }

// Each valve's position once these have been done.
pub spec fn positions_after(network: Network, entries: [Entry]) -> [Position] {
  claim result.size == network.valves.size

  last = entries.last() else return network.valves.map(valve => valve.normal)
  before = positions_after(network, entries[..entries.size - 1])
  if last.action is :move(valve, position) and valve < before.size {
    before.with_item_at(valve, position)
  } else {
    before
  }
}

// Whether these are just the valves that end out of their normal positions.
pub spec fn lists_left_out(network: Network, entries: [Entry], left_out: [Size]) -> Bool {
  (every valve in left_out { valve < network.valves.size }) and every at, valve in network.valves {
    left_out.has(at) == (positions_after(network, entries)[at] != valve.normal)
  }
}

pub fn replay(network: Network, entries: [Entry]) -> List<Position> {
  claim result == positions_after(network, entries)

  var positions = network.normal_positions()
  for entry in entries {
    if entry.action is :move(valve, position) { positions[valve] = position }
  }

  positions
}

// Returns the valves that these leave out of their normal positions.
pub fn find_left_out(network: Network, entries: [Entry]) -> List<Size> {
  claim lists_left_out(network, entries, result)

  out_of_normal(network, replay(network, entries))
}

fn out_of_normal(network: Network, positions: [Position]) -> List<Size> {
  require positions.size == network.valves.size
  claim every at, valve in network.valves { result.has(at) == (positions[at] != valve.normal) }
  claim every valve in result { valve < network.valves.size }

  var moved = List<Size>()
  for at, valve in network.valves {
    if positions[at] != valve.normal { moved.push(at) }
  }

  moved
}
