// Drafts the steps that put the network back to normal.
part proofs/reopening

import ./sentence { is_bare_command }
import ./words { Word, is_trimmed, is_understood }
import ./vocabulary { Role, role_of }
import ./network { Network, Position, has_digit, is_ascii_name }
import ./procedure { Procedure }

// Undoes the latest move first, so that a boundary valve that was opened to keep a street supplied
// stays open until that street's usual supply is back.
fn order(procedure: Procedure) -> List<Size> {
  claim is_permutation(result, procedure.left_out)

  var last_moves = Map<Size, Size>()
  for at, entry in procedure.entries {
    if entry.action is :move(valve, _) { last_moves[valve] = at }
  }

  procedure.left_out.sorted_by(
    valve => -(last_moves.get(valve) else panic("it was left out by a move"))
  )
}

// Returns a line for each valve that the procedure leaves out of its normal position.
pub fn draft(network: Network, procedure: Procedure) -> List<Text> {
  order(procedure).map(valve => command(network.valves[valve].name, network.valves[valve].normal))
}

fn command(name: Str, position: Position) -> Text {
  match position {
    :open => "Open {name} slowly."
    :shut => "Shut {name}."
  }
}
