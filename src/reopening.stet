// Drafts the steps that put the network back to normal.
part proofs/reopening

import ./lines { Line, all_entries, is_read_from }
import ./network { Network, Position, has_digit, is_ascii_name }
import ./open_pipes { OpenPipe, is_open }
import ./positions { positions_after }
import ./procedure { Procedure, follows_from }
import ./sentence { is_bare_closing, is_bare_command }
import ./vocabulary { Role }
import ./words { Word, is_trimmed, is_understood }

// Undoes the latest move first, so that a boundary valve that was opened to keep a street supplied
// stays open until that street's usual supply is back.
fn order(procedure: Procedure) -> List<Size> {
  claim is_permutation(result, procedure.left_out)

  var last_moves = Map<Size, Size>()
  for at, entry in procedure.entries {
    if entry.action is :move(valve, _) { last_moves[valve] = at }
  }

  procedure.left_out.sorted_by(
    valve => -(last_moves.get(valve) else panic("it was left out by a move"))
  )
}

// Returns a line for each pipe that the procedure leaves open, and then one for each valve that it
// leaves out of its normal position.
pub fn draft(network: Network, procedure: Procedure) -> List<Text> {
  claim are_commands_for(network, result, procedure)

  procedure.left_open.map(open => "Close up {network.pipes[open.pipe].name}.")
    + order(procedure)
      .map(valve => command(network.valves[valve].name, network.valves[valve].normal))
}

// Returns what to add to the end of the text, so that the steps have a heading of their own.
pub fn addition(text: Str, steps: [Text]) -> Text {
  claim is_addition(result, steps)

  gap = if text.ends_with("\n") { "\n" } else { "\n\n" }
  "{gap}# Reopening\n{steps.join("\n")}"
}

pub spec fn have_ascii_names(network: Network, procedure: Procedure) -> Bool {
  (every valve in procedure.left_out {
    valve < network.valves.size and is_ascii_name(network.valves[valve].name)
  })
    and every open in procedure.left_open {
      open.pipe < network.pipes.size and is_ascii_name(network.pipes[open.pipe].name)
    }
}

fn command(name: Str, position: Position) -> Text {
  match position {
    :open => "Open {name} slowly."
    :shut => "Shut {name}."
  }
}
