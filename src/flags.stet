// Follows the water through a procedure's actions, and flags each one that's unsafe or in doubt.
part rules/flags
part proofs/flags

import ./lines { Entry }
import ./network { Network, Position }
import ./open_pipes { OpenPipe, is_open, lists, lists_open }
import ./positions { positions_after }
import ./progress { Progress }
import ./sentence { Action, Doubt, Time }
import ./supply { Feeder, is_live }
import ./timetable { TimeOnLine }

pub type Problem =
  | live_pipe(Size, Feeder)
  // The step expects the valve to be in this position, and it isn't.
  | wrong_position(Size, Position)
  // Opening this valve connects the open pipe to a source.
  | lets_water_in(Size, OpenPipe)
  // The step closes up this pipe, which isn't open.
  | not_open(Size)
  // This time is earlier than the one that's written just before it.
  | earlier_time(Time, TimeOnLine)
  | doubt(Doubt)

pub data Flag { line: Size, problem: Problem }

// Returns every flag but those for times, which timetable.stet finds in the text.
pub fn examine(network: Network, entries: [Entry]) -> List<Flag> {
  claim flags_live_pipes(network, entries, entries.size, result)
  claim flags_floods(network, entries, entries.size, result)
  claim if result.size == 0 { keeps_open_pipes_dry(network, entries) }
  claim flags_doubts(entries, result)
  claim every flag in result { flag.problem is not :earlier_time(..) }

  flags = find_flags(network, entries)
  prove every done in 0..=entries.size {
    every pipe: Size {
      if flags.size == 0 and is_open(entries[..done], pipe) {
        not is_live(network, positions_after(network, entries[..done]), pipe)
      }
    }
  } by {
    stays_dry(network, entries, flags, done, pipe)
  }

  flags
}

fn find_flags(network: Network, entries: [Entry]) -> List<Flag> {
  claim flags_live_pipes(network, entries, entries.size, result)
  claim flags_floods(network, entries, entries.size, result)
  claim flags_doubts(entries, result)
  claim every flag in result { flag.problem is not :earlier_time(..) }

  var progress = Progress(network), open = List<OpenPipe>(), flags = List<Flag>()
  for at, entry in entries {
    invariant identical(progress.network, network)
    invariant progress.positions == positions_after(network, entries[..at])

    // Each entry is judged by the valves as the entries before it left them.
    invariant flags_live_pipes(network, entries, at, flags)
    invariant lists_open(entries[..at], open) and flags_floods(network, entries, at, flags)
    invariant flags_doubts(entries[..at], flags)

    add_flags(edit flags, entry.line, carry_out(edit progress, open, entry.action))
    open_pipes.update(edit open, entry)
  }

  flags
}

fn add_flags(edit flags: List<Flag>, line: Size, problems: [Problem]) {
  claim (old flags).is_prefix_of(flags)
  claim every problem in problems { flags.has(Flag { line, problem }) }
  claim every flag in flags[old flags.size..] { flag.line == line and problems.has(flag.problem) }

  for problem in problems { flags.push_unique(Flag { line, problem }) }
}

// Returns the problems with doing it.
fn carry_out(edit progress: Progress, open: [OpenPipe], action: Action) -> List<Problem> {
  claim progress.positions
    == if action is :move(valve, position) {
      (old progress.positions).with_item_at(valve, position)
    } else {
      old progress.positions
    }

  claim if action is :open_up(pipe) | :confirm_dry(pipe)
      and is_live(progress.network, progress.positions, pipe) {
    result.size == 1 and result[0] is :live_pipe(found, _) and found == pipe
  }

  claim every pipe: Size {
    if action is :move(_, :open)
        and lists(open, pipe)
        and gets_wet(progress.network, old progress.positions, progress.positions, pipe) {
      any problem in result { is_flood(problem, action, pipe) }
    }
  }

  claim if action is :doubt(doubt) { result == [:doubt(doubt)] }
  claim every problem in result {
    match problem {
      :live_pipe(pipe, _) =>
        needs_dry(action, pipe) and is_live(progress.network, progress.positions, pipe)
      :lets_water_in(_, flooded) => is_flood(problem, action, flooded.pipe)
        and lists(open, flooded.pipe)
        and gets_wet(progress.network, old progress.positions, progress.positions, flooded.pipe)
      else => true
    }
  }

  if action is :move(valve, :open) {
    return open_valve(edit progress, open, valve).map(flooded => :lets_water_in(valve, flooded))
  }

  progress.apply(action)
  if problem_with(edit progress, open, action) is some(problem) { [problem] } else { [] }
}

// Returns the open pipes that were dry just before, and are live now.
fn open_valve(edit progress: Progress, open: [OpenPipe], valve: Size) -> List<OpenPipe> {
  claim valve < old progress.positions.size
    and progress.positions == (old progress.positions).with_item_at(valve, :open)
  claim every each: OpenPipe {
    result.has(each)
      == (open.has(each)
        and gets_wet(progress.network, old progress.positions, progress.positions, each.pipe))
  }

  var dry = List<OpenPipe>(), flooded = List<OpenPipe>()
  for at, each in open {
    invariant every seen: OpenPipe {
      dry.has(seen)
        == (open[..at].has(seen) and not is_live(progress.network, progress.positions, seen.pipe))
    }

    if not progress.is_live(each.pipe) { dry.push(each) }
  }

  progress.apply(:move(valve, :open))
  for at, each in dry {
    invariant every seen: OpenPipe {
      flooded.has(seen)
        == (dry[..at].has(seen) and is_live(progress.network, progress.positions, seen.pipe))
    }

    if progress.is_live(each.pipe) { flooded.push(each) }
  }

  flooded
}

fn problem_with(edit progress: Progress, open: [OpenPipe], action: Action) -> Problem? {
  claim (result is some(:live_pipe(..)))
    == (action is :open_up(pipe) | :confirm_dry(pipe)
      and is_live(progress.network, progress.positions, pipe))
  claim if result is some(:live_pipe(pipe, _)) { needs_dry(action, pipe) }
  claim if action is :doubt(doubt) { result == :doubt(doubt) }

  match action {
    :move(..) => none
    :open_up(pipe) | :confirm_dry(pipe) => :live_pipe(pipe, try progress.feeder(pipe))
    :close_up(pipe) => if open_pipes.includes(open, pipe) { none } else { :not_open(pipe) }
    :confirm(valve, position) if progress.positions[valve] != position =>
      :wrong_position(valve, position)
    :confirm(..) => none
    :doubt(doubt) => :doubt(doubt)
  }
}
