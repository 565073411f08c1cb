// Which shut valves keep the water out of each pipe that's opened up.
part proofs/isolation

import ./lines { Entry }
import ./network { Network, Position }
import ./positions { positions_after }
import ./supply { has_open_route, is_live, is_sealed }

// The valves are in the network's order.
pub data Isolation { line: Size, pipe: Size, valves: List<Size> }

// Any way that the valves could stand.
pub spec data Setting { positions: List<Position> }

pub spec fn are_shut(positions: [Position], valves: [Size]) -> Bool {
  every valve in valves { positions.get(valve) == :shut }
}

// Whether the pipe is dry while these valves are shut, whatever is done with the others.
pub spec fn isolates(network: Network, valves: [Size], pipe: Size) -> Bool {
  opaque
  every setting: Setting {
    if are_shut(setting.positions, valves) { not is_live(network, setting.positions, pipe) }
  }
}

// Whether this entry is the first on its line to open up its pipe, and the pipe is dry there.
pub spec fn needs_note(network: Network, entries: [Entry], at: Int) -> Bool {
  0 <= at < entries.size
    and entries[at].action is :open_up(pipe)
    and not entries[..at].has(entries[at])
    and not is_live(network, positions_after(network, entries[..at]), pipe)
}

pub spec fn is_note_for(network: Network, entries: [Entry], at: Int, note: Isolation) -> Bool {
  needs_note(network, entries, at)
    and entries[at] == Entry { line: note.line, action: :open_up(note.pipe) }
    and are_shut(positions_after(network, entries[..at]), note.valves)
}

// Judges each pipe where a line first opens it up, and leaves out one that's live there.
pub fn find(network: Network, entries: [Entry]) -> List<Isolation> {
  claim every note in result { isolates(network, note.valves, note.pipe) }
  claim every note in result {
    any at in 0..entries.size { is_note_for(network, entries, at, note) }
  }

  claim every at in 0..entries.size {
    if needs_note(network, entries, at) {
      any note in result { is_note_for(network, entries, at, note) }
    }
  }

  var positions = network.normal_positions(), seen = Set<Entry>(), isolations = List<Isolation>()
  for done, entry in entries {
    invariant positions == positions_after(network, entries[..done])
    invariant every other: Entry {
      seen.has(other) == (other.action is :open_up(_) and entries[..done].has(other))
    }

    if entry.action is :move(valve, position) { positions[valve] = position }
    :open_up(pipe) = entry.action else continue
    if seen.has(entry) { continue }
    seen.add(entry)
    if isolating_valves(network, positions, pipe) is some(valves) {
      isolations.push(Isolation { line: entry.line, pipe, valves })
    }
  }

  isolations
}

// Returns none if the pipe is live.
fn isolating_valves(network: Network, positions: [Position], pipe: Size) -> List<Size>? {
  claim (result is none) == is_live(network, positions, pipe)
  claim if result is some(valves) {
    are_shut(positions, valves) and isolates(network, valves, pipe)
  }

  stretch = supply.stretch(network, positions, network.pipes[pipe].from)
  if network.sources.find_where(source => stretch[source.junction]) is some(source) {
    proof supply.route_starts(network, positions, source)
    return none
  }

  // The worst case is that every valve is opened, but for those that shut the stretch in.
  var worst = List<Position>()
  for at, valve in network.valves {
    invariant worst.size == at and every done in 0..at {
      worst[done]
        == if stretch[network.valves[done].from] or stretch[network.valves[done].to] {
          positions[done]
        } else {
          :open
        }
    }

    worst.push(if stretch[valve.from] or stretch[valve.to] { positions[at] } else { :open })
  }

  water = supply.find(network, worst)
  var valves = List<Size>()
  for at, valve in network.valves {
    is_wet = water.feeds[valve.from] is not none or water.feeds[valve.to] is not none
    if worst[at] == :shut and is_wet { valves.push(at) }
  }

  proof stretch_is_dry(network, worst, stretch, pipe)
  proof worst_case_is_enough(network, worst, valves, pipe)
  valves
}
