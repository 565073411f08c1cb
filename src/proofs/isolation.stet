// Why a pipe stays dry while the valves that are listed for it stay shut.
part of isolation

proof fn stretch_is_dry(network: Network, positions: [Position], stretch: [Bool], pipe: Size) {
  require is_sealed(network, positions, stretch) and pipe < network.pipes.size
  require stretch.get(network.pipes[pipe].from) == true
  require every source in network.sources { stretch.get(source.junction) != true }
  claim not is_live(network, positions, pipe)

  supply.sealed_is_dry(network, positions, stretch, network.pipes[pipe].from)
}

// Any other valve is open in the worst case already, or has no water to let through.
proof fn worst_case_is_enough(network: Network, worst: [Position], valves: [Size], pipe: Size) {
  require pipe < network.pipes.size and not is_live(network, worst, pipe)
  require every at, valve in network.valves {
    worst.get(at) == :open
      or valves.has(at)
      or not (has_open_route(network, worst, valve.from)
        or has_open_route(network, worst, valve.to))
  }

  claim isolates(network, valves, pipe)

  prove every setting: Setting {
    if are_shut(setting.positions, valves) { not is_live(network, setting.positions, pipe) }
  } by {
    supply.no_route_is_gained(network, worst, setting.positions, network.pipes[pipe].from)
  }
}
