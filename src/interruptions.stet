// When each street loses supply over a whole procedure, and when it gets it back.
import ./lines { Entry }
import ./network { Network }
import ./positions { positions_after }
import ./situation { Outage, has_lost_supply, supply_with }

// From this line on, the street has this outage, or none.
pub data Change { line: Size, street: Size, outage: Outage? }
  where outage is none or outage?.street == street

pub spec fn records_loss(changes: [Change], street: Int) -> Bool {
  any change in changes { change.street == street and change.outage is not none }
}

// Looks after every move, since a street may lose supply and get it back within one step.
pub fn changes(network: Network, entries: [Entry]) -> List<Change> {
  claim every done in 0..=entries.size {
    every street in 0..network.streets.size {
      if has_lost_supply(network, positions_after(network, entries[..done]), street) {
        records_loss(result, street)
      }
    }
  }

  var positions = network.normal_positions(), changes = List<Change>()
  var current = List<Outage?>.filled(network.streets.size, none)
  for at, entry in entries {
    invariant positions == positions_after(network, entries[..at])
    invariant every street, outage in current {
      if outage is not none { records_loss(changes, street) }
    }

    invariant every done in 0..=at {
      every street in 0..network.streets.size {
        if has_lost_supply(network, positions_after(network, entries[..done]), street) {
          records_loss(changes, street)
        }
      }
    }

    :move(valve, position) = entry.action else continue
    positions[valve] = position
    (_, outages) = supply_with(network, positions)
    next = by_street(outages, network.streets.size)
    add_changes(edit changes, entry.line, current, next)
    current = next
  }

  changes
}

fn by_street(outages: [Outage], street_count: Size) -> List<Outage?> {
  claim result.size == street_count
  claim every outage in outages {
    outage.street < street_count and result[outage.street] is not none
  }

  var table = List<Outage?>.filled(street_count, none)
  for outage in outages { table[outage.street] = outage }
  table
}

fn add_changes(edit changes: List<Change>, line: Size, before: [Outage?], after: [Outage?]) {
  require before.size == after.size
  claim (old changes).is_prefix_of(changes)
  claim every street, outage in after {
    if outage is not none and before[street] is none { records_loss(changes, street) }
  }

  for street, outage in after {
    if outage != before[street] { changes.push(Change { line, street, outage }) }
  }
}

// All that a street goes through. It's partial if some of the street has water throughout.
pub data Interruption { worst: Outage, first_line: Size, restored_line: Size? }

// Returns the streets in the order that they first lose supply.
pub fn summarize(changes: [Change]) -> Map<Size, Interruption> {
  claim every change in changes {
    if change.outage is not none { result.has(change.street) }
  }

  claim every street, interruption in result { interruption.worst.street == street }

  var streets = Map<Size, Interruption>()
  for change in changes {
    if change.outage is some(outage) {
      edit street = streets.get_or_insert(change.street, Interruption {
        worst: outage,
        first_line: change.line,
        restored_line: none,
      })

      if not outage.is_partial { street.worst = outage }
      street.restored_line = none
    } else if edit streets.get(change.street) is some(street) {
      street.restored_line = change.line
    }
  }

  streets
}
