import ./network { Source, Valve }
import ./samples { example }

// Returns the pipes that are dry once these valves have been moved from their normal positions.
fn dry_pipes(moved: [Str]) -> Text {
  network = example
  var positions = network.normal_positions()
  for name in moved {
    some(:valve(valve)) = network.find(name) else panic("there's no {name}")
    positions[valve] = if positions[valve] == :open { :shut } else { :open }
  }

  supply = find(network, positions)
  network.pipes.filter(pipe => not supply.reaches(pipe)).map(pipe => pipe.name).join(" ")
}

test "a ring has to be shut on both sides" {
  expect dry_pipes([]) == "" and dry_pipes(["V2"]) == "" and dry_pipes(["V3"]) == ""
  expect dry_pipes(["V2", "V3"]) == "P3"
  expect dry_pipes(["V3", "V4"]) == "P4 P5 P6 P8 P9"
}

test "a boundary valve lets the other source feed backward" {
  expect dry_pipes(["V3", "V4", "V10"]) == "" and dry_pipes(["V1", "V10"]) == ""
  expect dry_pipes(["V3", "V4", "V6", "V10"]) == "P4 P5 P6"
}

type Junction = Int where 0 <= it < 6
type Link { from: Junction, to: Junction, valve: Position? }

fn network_of(sources: [Junction], links: [Link]) -> Network {
  var network = Network.new()
  for _ in 0..6 { _ = network.add_junction() }
  street = network.add_street("High Street")
  for junction in sources { network.add_source(Source { name: "S", junction }) }
  for at, link in links {
    if link.valve is some(normal) {
      network.add_valve(Valve { name: "V{at}", from: link.from, to: link.to, normal, place: "" })
    } else {
      network.add_pipe(Pipe { name: "P{at}", from: link.from, to: link.to, street })
    }
  }

  network
}

test "a feeder's own valves are open, and are enough to supply the pipe" (
  source: Junction,
  other: Junction,
  links: List<Link>,
) {
  network = network_of([source, other], links)
  supply = find(network, network.normal_positions())
  for pipe in network.pipes {
    if not supply.reaches(pipe) { continue }
    feeder = supply.feeder(pipe)
    expect feeder.valves.all(valve => network.valves[valve].normal == :open)

    alone = network_of([network.sources[feeder.source].junction], links)
    var positions = List.filled(network.valves.size, Position.shut)
    for valve in feeder.valves { positions[valve] = :open }
    expect find(alone, positions).reaches(pipe)
  }
}
