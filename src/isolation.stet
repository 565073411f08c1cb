// Which shut valves keep the water out of each pipe that's opened up.
import ./network { Network, Position }
import ./procedure { Entry }
import ./supply

// The valves are in the network's order.
pub data Isolation { line: Size, pipe: Size, valves: List<Size> }

// Judges each pipe where a line first opens it up, and leaves out one that's live there.
pub fn find(network: Network, entries: [Entry]) -> List<Isolation> {
  var positions = network.normal_positions(), seen = Set<Entry>(), isolations = List<Isolation>()
  for entry in entries {
    if entry.action is :move(valve, position) { positions[valve] = position }
    :open_up(pipe) = entry.action else continue
    if seen.has(entry) { continue }
    seen.add(entry)
    if isolating_valves(network, positions, pipe) is some(valves) {
      isolations.push(Isolation { line: entry.line, pipe, valves })
    }
  }

  isolations
}

// Returns none if the pipe is live.
fn isolating_valves(network: Network, positions: [Position], pipe: Size) -> List<Size>? {
  stretch = supply.stretch(network, positions, network.pipes[pipe].from)
  if network.sources.any(source => stretch[source.junction]) { return none }

  // The worst case is that every valve is opened, but for those that shut the stretch in.
  var worst = List<Position>()
  for at, valve in network.valves {
    worst.push(if stretch[valve.from] or stretch[valve.to] { positions[at] } else { :open })
  }

  water = supply.find(network, worst)
  var valves = List<Size>()
  for at, valve in network.valves {
    is_wet = water.feeds[valve.from] is not none or water.feeds[valve.to] is not none
    if worst[at] == :shut and is_wet { valves.push(at) }
  }

  valves
}
