// How the network stands at some point in a procedure.
import ./lines { Entry }
import ./network { Network, Position }
import ./open_pipes { OpenPipe, lists_open }
import ./positions { positions_after, replay }
import ./supply { is_live }

// A street that has lost supply. It's partial if one of the street's pipes still has water.
pub data Outage { street: Size, is_partial: Bool }

pub data Situation {
  positions: List<Position>,
  // Whether each pipe is connected to a source.
  is_supplied: List<Bool>,
  outages: List<Outage>,
  open_pipes: List<OpenPipe>,
}

// Whether one of the street's pipes has water in normal conditions, and has none now.
pub spec fn has_lost_supply(network: Network, positions: [Position], street: Int) -> Bool {
  any at, pipe in network.pipes {
    pipe.street == street
      and is_live(network, positions_after(network, []), at)
      and not is_live(network, positions, at)
  }
}

// Returns the situation once every step down to this line has been done, including the line's own.
pub fn at_line(network: Network, entries: [Entry], line: Size) -> Situation {
  claim result.positions == positions_after(network, entries.filter(entry => entry.line <= line))
  claim lists_open(entries.filter(entry => entry.line <= line), result.open_pipes)
  claim describes(network, result.positions, result.is_supplied, result.outages)

  done = entries.filter(entry => entry.line <= line)
  positions = replay(network, done)
  (is_supplied, outages) = supply_with(network, positions)
  Situation { positions, is_supplied, outages, open_pipes: open_pipes.after(done) }
}

pub spec fn describes(
  network: Network,
  positions: [Position],
  supplied: [Bool],
  outages: [Outage],
) -> Bool {
  supplied.size == network.pipes.size
    and (every pipe, is_supplied in supplied { is_supplied == is_live(network, positions, pipe) })
    and every street in 0..network.streets.size {
      (any outage in outages { outage.street == street })
        == has_lost_supply(network, positions, street)
    }
}

// Returns whether each pipe is connected to a source, and the streets that have lost supply.
pub fn supply_with(network: Network, positions: [Position]) -> (List<Bool>, List<Outage>) {
  claim describes(network, positions, result.0, result.1)

  is_supplied = supplied_pipes(network, positions)
  outages = find_outages(network, supplied_pipes(network, network.normal_positions()), is_supplied)
  (is_supplied, outages)
}

fn supplied_pipes(network: Network, positions: [Position]) -> List<Bool> {
  claim result.size == network.pipes.size
  claim every pipe, is_supplied in result { is_supplied == is_live(network, positions, pipe) }

  water = supply.find(network, positions)
  network.pipes.map(pipe => water.reaches(pipe))
}

fn find_outages(network: Network, normally: [Bool], now: [Bool]) -> List<Outage> {
  require normally.size == network.pipes.size and now.size == network.pipes.size
  claim every street in 0..network.streets.size {
    (any outage in result { outage.street == street })
      == any at, pipe in network.pipes { pipe.street == street and normally[at] and not now[at] }
  }

  var has_loss = List.filled(network.streets.size, false)
  var has_water = List.filled(network.streets.size, false)
  for at, pipe in network.pipes {
    invariant every street, is_lost in has_loss {
      is_lost == any done in 0..at {
        network.pipes[done].street == street and normally[done] and not now[done]
      }
    }

    if now[at] {
      has_water[pipe.street] = true
    } else if normally[at] {
      has_loss[pipe.street] = true
    }
  }

  var outages = List<Outage>()
  for street, is_lost in has_loss {
    invariant every outage in outages { outage.street < street and has_loss[outage.street] }

    if is_lost {
      outages.push(Outage { street, is_partial: has_water[street] })
    }
  }

  outages
}
