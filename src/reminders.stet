// What the crew has to know about the pipes and valves that a step names and leaves alone.
//
// The editor can't tell what "Flush P3 by cracking the flange" does to P3, but it knows whether P3
// is live.
import ./network { Asset, Network, Position }
import ./procedure { Line, all_entries, is_live, on_line, positions_after }
import ./sentence { Action, Finding }
import ./supply { Supply }
import ./words { Word }

// Each list is in the order that the step first names them.
pub data Reminders { live_pipes: List<Size>, shut_valves: List<Size>, open_valves: List<Size> }

// The valves' positions, with the search for water put off until a pipe is asked about.
type Progress { network: read Network, positions: List<Position>, water: Supply? = none }

fn Progress.apply(edit self, action: Action) {
  if action is :move(valve, position) { (@positions[valve], @water) = (position, none) }
}

fn Progress.is_live(edit self, pipe: Size) -> Bool {
  water = @water.take() else supply.find(@network, @positions)
  is_reached = water.reaches(@network.pipes[pipe])
  @water = water
  is_reached
}

// Returns the reminders for each line.
pub fn find(network: Network, lines: [Line]) -> List<Reminders> {
  var progress = Progress { network, positions: network.normal_positions() }
  var reminders = List<Reminders>()
  for line in lines { reminders.push(progress.follow(line.words)) }
  reminders
}

fn Progress.follow(edit self, step: [Word]) -> Reminders {
  found = sentence.findings(@network, step)
  var live = Set<Size>(), done: Size = 0
  for at, word in step {
    while done < found.size and found[done].at < at {
      @apply(found[done].action)
      done += 1
    }

    :name(:pipe(pipe)) = word.meaning else continue
    if not opens_up(found, pipe) and @is_live(pipe) { live.add(pipe) }
  }

  for finding in found[done..] { @apply(finding.action) }

  (pipes, valves) = named_in(step)
  left_alone = valves.filter(valve => not operates(found, valve))
  Reminders {
    live_pipes: pipes.filter(pipe => live.has(pipe)),
    shut_valves: left_alone.filter(valve => @positions[valve] == :shut),
    open_valves: left_alone.filter(valve => @positions[valve] == :open),
  }
}

fn opens_up(found: [Finding], pipe: Size) -> Bool {
  found.any(finding => finding.action == :open_up(pipe))
}

fn operates(found: [Finding], valve: Size) -> Bool {
  found.any(finding => finding.action is :move(moved, _) and moved == valve)
}

// Returns the step's pipes and its valves, each once, in the order that they're first named.
fn named_in(step: [Word]) -> (List<Size>, List<Size>) {
  var pipes = List<Size>(), valves = List<Size>()
  for word in step {
    if word.meaning is :name(:pipe(pipe)) { pipes.push_unique(pipe) }
    if word.meaning is :name(:valve(valve)) { valves.push_unique(valve) }
  }

  (pipes, valves)
}
