// What the crew has to know about the pipes and valves that a step names and leaves alone.
//
// The editor can't tell what "Flush P3 by cracking the flange" does to P3, but it knows whether P3
// is live.
import ./lines { Line, all_entries, on_line }
import ./network { Asset, Network, Position }
import ./positions { positions_after }
import ./progress { Progress }
import ./sentence { Finding }
import ./supply { is_live }
import ./words { Word }

// Each list is in the order that the step first names them.
pub data Reminders { live_pipes: List<Size>, shut_valves: List<Size>, open_valves: List<Size> }

// Each valve's position after the earlier lines, and then these findings of the next one.
pub spec fn positions_with(network: Network, earlier: [Line], found: [Finding]) -> [Position] {
  line = Size.of(earlier.size) else return []
  entries = all_entries(network, earlier) + on_line(line, found.map(finding => finding.action))
  positions_after(network, entries)
}

// Whether one of the words is the pipe's name, and the pipe is live after all that comes before it.
pub spec fn is_named_live(
  network: Network,
  earlier: [Line],
  found: [Finding],
  words: [Word],
  pipe: Size,
) -> Bool {
  any at, word in words {
    word.meaning == :name(:pipe(pipe))
      and is_live(
        network,
        positions_with(network, earlier, found.filter(finding => finding.at < at)),
        pipe,
      )
  }
}

pub spec fn is_left_alone(step: [Word], found: [Finding], valve: Size) -> Bool {
  (any word in step { word.meaning == :name(:valve(valve)) })
    and every finding in found { not (finding.action is :move(moved, _) and moved == valve) }
}

// Whether the lists have just the pipes and valves that they should, for the step after `earlier`.
pub spec fn are_for(network: Network, earlier: [Line], step: [Word], reminders: Reminders) -> Bool {
  opaque
  found = sentence.findings(network, step)
  positions = positions_with(network, earlier, found)
  sentence.findings(network, step) returns _
    and (every pipe: Size {
      reminders.live_pipes.has(pipe)
        == (is_named_live(network, earlier, found, step, pipe)
          and every finding in found { finding.action != :open_up(pipe) })
    })
    and every valve: Size {
      reminders.shut_valves.has(valve)
          == (is_left_alone(step, found, valve) and positions.get(valve) == :shut)
        and reminders.open_valves.has(valve)
          == (is_left_alone(step, found, valve) and positions.get(valve) == :open)
    }
}

// Returns the reminders for each line.
pub fn find(network: Network, lines: [Line]) -> List<Reminders> {
  claim result.size == lines.size
  claim every at, line in lines { are_for(network, lines[..at], line.words, result[at]) }

  var progress = Progress(network)
  var reminders = List<Reminders>()
  for at, line in lines {
    invariant identical(progress.network, network)
    invariant progress.positions == positions_after(network, all_entries(network, lines[..at]))
    invariant reminders.size == at and every done in 0..at {
      are_for(network, lines[..done], lines[done].words, reminders[done])
    }

    reminders.push(follow(edit progress, lines[..at], line.words))
  }

  reminders
}

// Only the claims use the earlier lines.
fn follow(edit progress: Progress, earlier: [Line], step: [Word]) -> Reminders {
  proved require progress.positions
    == positions_after(progress.network, all_entries(progress.network, earlier))
  claim progress.positions
    == positions_with(progress.network, earlier, sentence.findings(progress.network, step))
  claim are_for(progress.network, earlier, step, result)

  found = sentence.findings(progress.network, step)
  var live = Set<Size>(), done: Size = 0
  for at, word in step {
    // The valves stand as the findings before this word leave them.
    invariant done <= found.size
      and progress.positions == positions_with(progress.network, earlier, found[..done])
    invariant every finding in found[..done] { finding.at < at }
    invariant every pipe: Size {
      live.has(pipe)
        == (is_named_live(progress.network, earlier, found, step[..at], pipe)
          and not opens_up(found, pipe))
    }

    while done < found.size and found[done].at < at {
      invariant done <= found.size
        and progress.positions == positions_with(progress.network, earlier, found[..done])
      invariant every finding in found[..done] { finding.at < at }

      progress.apply(found[done].action)
      done += 1
    }

    prove found.filter(finding => finding.at < at) == found[..done]
    :name(:pipe(pipe)) = word.meaning else continue
    if not opens_up(found, pipe) and progress.is_live(pipe) { live.add(pipe) }
  }

  for at in done..found.size {
    invariant progress.positions == positions_with(progress.network, earlier, found[..at])

    progress.apply(found[at].action)
  }

  (pipes, valves) = named_in(step)
  left_alone = valves.filter(valve => not operates(found, valve))
  Reminders {
    live_pipes: pipes.filter(pipe => live.has(pipe)),
    shut_valves: left_alone.filter(valve => progress.positions[valve] == :shut),
    open_valves: left_alone.filter(valve => progress.positions[valve] == :open),
  }
}

fn opens_up(found: [Finding], pipe: Size) -> Bool {
  found.any(finding => finding.action == :open_up(pipe))
}

fn operates(found: [Finding], valve: Size) -> Bool {
  found.any(finding => finding.action is :move(moved, _) and moved == valve)
}

// Returns the step's pipes and its valves, each once, in the order that they're first named.
fn named_in(step: [Word]) -> (List<Size>, List<Size>) {
  claim every pipe: Size {
    result.0.has(pipe) == any word in step { word.meaning == :name(:pipe(pipe)) }
  }

  claim every valve: Size {
    result.1.has(valve) == any word in step { word.meaning == :name(:valve(valve)) }
  }

  var pipes = List<Size>(), valves = List<Size>()
  for word in step {
    if word.meaning is :name(:pipe(pipe)) { pipes.push_unique(pipe) }
    if word.meaning is :name(:valve(valve)) { valves.push_unique(valve) }
  }

  (pipes, valves)
}
