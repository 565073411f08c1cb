// Numbers a procedure's steps, and follows them through the network.
part proofs/procedure

import ./lines { Entry, Line, is_reading_of, read_lines }
import ./network { Network, Position }
import ./open_pipes { OpenPipe, is_open, lists, lists_open }
import ./progress { Progress }
import ./sentence { Action, Doubt, Time }
import ./supply { Feeder, has_open_route }
import ./timetable { TimeOnLine, runs_forward }

pub type Problem =
  | live_pipe(Size, Feeder)
  // The step expects the valve to be in this position, and it isn't.
  | wrong_position(Size, Position)
  // Opening this valve connects the open pipe to a source.
  | lets_water_in(Size, OpenPipe)
  // The step closes up this pipe, which isn't open.
  | not_open(Size)
  // This time is earlier than the one that's written just before it.
  | earlier_time(Time, TimeOnLine)
  | doubt(Doubt)

pub data Flag { line: Size, problem: Problem }

pub data Procedure {
  lines: List<Line>,
  entries: List<Entry>,
  flags: List<Flag>,
  // Those of the flags that depend only on the entries.
  entry_flags: List<Flag>,
  // The valves that are out of their normal positions at the end.
  left_out: List<Size>,
  left_open: List<OpenPipe>,
}

// Each valve's position once these have been done.
pub spec fn positions_after(network: Network, entries: [Entry]) -> [Position] {
  claim result.size == network.valves.size

  last = entries.last() else return network.valves.map(valve => valve.normal)
  before = positions_after(network, entries[..entries.size - 1])
  if last.action is :move(valve, position) and valve < before.size {
    before.with_item_at(valve, position)
  } else {
    before
  }
}

pub spec fn is_live(network: Network, positions: [Position], pipe: Size) -> Bool {
  pipe < network.pipes.size
    and (has_open_route(network, positions, network.pipes[pipe].from)
      or has_open_route(network, positions, network.pipes[pipe].to))
}

// Whether this entry opens up a pipe, or checks that it's dry, when the entries before it have left
// it connected to a source.
pub spec fn finds_live_pipe(network: Network, entries: [Entry], at: Int) -> Bool {
  0 <= at < entries.size
    and entries[at].action is :open_up(pipe) | :confirm_dry(pipe)
    and is_live(network, positions_after(network, entries[..at]), pipe)
}

pub spec fn is_live_flag(flag: Flag, entry: Entry) -> Bool {
  flag.line == entry.line and flag.problem is :live_pipe(pipe, _) and needs_dry(entry.action, pipe)
}

pub spec fn needs_dry(action: Action, pipe: Size) -> Bool {
  action == :open_up(pipe) or action == :confirm_dry(pipe)
}

// Whether each live pipe that's opened up or checked is flagged on its line, and no dry one is.
pub spec fn flags_live_pipes(network: Network, entries: [Entry], done: Int, flags: [Flag]) -> Bool {
  done <= entries.size
    and (every at in 0..done {
      if finds_live_pipe(network, entries, at) {
        any flag in flags { is_live_flag(flag, entries[at]) }
      }
    })
    and every flag in flags {
      if flag.problem is :live_pipe(..) {
        any at in 0..done {
          finds_live_pipe(network, entries, at) and is_live_flag(flag, entries[at])
        }
      }
    }
}

// Whether this entry opens a valve, and so connects an open pipe that was dry to a source.
pub spec fn floods(network: Network, entries: [Entry], at: Int, pipe: Size) -> Bool {
  0 <= at < entries.size
    and entries[at].action is :move(_, :open)
    and is_open(entries[..at], pipe)
    and gets_wet(
      network,
      positions_after(network, entries[..at]),
      positions_after(network, entries[..at + 1]),
      pipe,
    )
}

pub spec fn gets_wet(network: Network, before: [Position], after: [Position], pipe: Size) -> Bool {
  not is_live(network, before, pipe) and is_live(network, after, pipe)
}

pub spec fn is_flood_flag(flag: Flag, entry: Entry, pipe: Size) -> Bool {
  flag.line == entry.line and is_flood(flag.problem, entry.action, pipe)
}

pub spec fn is_flood(problem: Problem, action: Action, pipe: Size) -> Bool {
  problem is :lets_water_in(valve, open) and open.pipe == pipe and action == :move(valve, :open)
}

// Whether each pipe that an opening floods is flagged on its line, and no other is.
pub spec fn flags_floods(network: Network, entries: [Entry], done: Int, flags: [Flag]) -> Bool {
  done <= entries.size
    and (every at in 0..done {
      every pipe: Size {
        if floods(network, entries, at, pipe) {
          any flag in flags { is_flood_flag(flag, entries[at], pipe) }
        }
      }
    })
    and every flag in flags {
      if flag.problem is :lets_water_in(_, open) {
        any at in 0..done {
          floods(network, entries, at, open.pipe) and is_flood_flag(flag, entries[at], open.pipe)
        }
      }
    }
}

// Whether no open pipe is connected to a source at any point, even within a step.
pub spec fn keeps_open_pipes_dry(network: Network, entries: [Entry]) -> Bool {
  every done in 0..=entries.size {
    every pipe: Size {
      if is_open(entries[..done], pipe) {
        not is_live(network, positions_after(network, entries[..done]), pipe)
      }
    }
  }
}

// Whether each doubt, such as a command that doesn't count, is flagged on its line.
pub spec fn flags_doubts(entries: [Entry], flags: [Flag]) -> Bool {
  every entry in entries {
    if entry.action is :doubt(doubt) {
      flags.has(Flag { line: entry.line, problem: :doubt(doubt) })
    }
  }
}

// Whether these are just the valves that end out of their normal positions.
pub spec fn lists_left_out(network: Network, entries: [Entry], left_out: [Size]) -> Bool {
  (every valve in left_out { valve < network.valves.size }) and every at, valve in network.valves {
    left_out.has(at) == (positions_after(network, entries)[at] != valve.normal)
  }
}

pub spec fn follows_from(network: Network, text: [u8], procedure: Procedure) -> Bool {
  opaque
  is_reading_of(network, text, procedure.lines, procedure.entries)
    and lists_left_out(network, procedure.entries, procedure.left_out)
    and lists_open(procedure.entries, procedure.left_open)
}

pub fn follow(network: Network, text: Str) -> Procedure {
  claim (result.lines, result.entries) == read_lines(network, text)
  claim (result.entry_flags, result.left_out) == examine(network, result.entries)
  claim result.flags == all_flags(result.lines, result.entry_flags)
  claim follows_from(network, text, result)
  claim if result.flags.size == 0 { runs_forward(result.lines) }

  (lines, entries) = read_lines(network, text)
  (entry_flags, left_out) = examine(network, entries)
  flags = all_flags(lines, entry_flags)
  left_open = open_pipes.after(entries)
  Procedure { lines, entries, flags, entry_flags, left_out, left_open }
}

// Adds the flags for times, in the order of the lines.
pub fn all_flags(lines: [Line], entry_flags: [Flag]) -> List<Flag> {
  claim every flag in entry_flags { result.has(flag) }
  claim every flag in result { entry_flags.has(flag) or flag.problem is :earlier_time(..) }
  claim if result.size == 0 { runs_forward(lines) }

  (timetable.find_flags(lines) + entry_flags).sorted_by(flag => flag.line)
}

// Returns the entries' flags, and the valves that are left out of their normal positions.
pub fn examine(network: Network, entries: [Entry]) -> (List<Flag>, List<Size>) {
  claim flags_live_pipes(network, entries, entries.size, result.0)
  claim flags_floods(network, entries, entries.size, result.0)
  claim if result.0.size == 0 { keeps_open_pipes_dry(network, entries) }
  claim flags_doubts(entries, result.0)
  claim lists_left_out(network, entries, result.1)

  flags = find_flags(network, entries)
  prove every done in 0..=entries.size {
    every pipe: Size {
      if flags.size == 0 and is_open(entries[..done], pipe) {
        not is_live(network, positions_after(network, entries[..done]), pipe)
      }
    }
  } by {
    stays_dry(network, entries, flags, done, pipe)
  }

  (flags, out_of_normal(network, replay(network, entries)))
}

fn find_flags(network: Network, entries: [Entry]) -> List<Flag> {
  claim flags_live_pipes(network, entries, entries.size, result)
  claim flags_floods(network, entries, entries.size, result)
  claim flags_doubts(entries, result)

  var progress = Progress(network), open = List<OpenPipe>(), flags = List<Flag>()
  for at, entry in entries {
    invariant identical(progress.network, network)
    invariant progress.positions == positions_after(network, entries[..at])

    // Each entry is judged by the valves as the entries before it left them.
    invariant flags_live_pipes(network, entries, at, flags)
    invariant lists_open(entries[..at], open) and flags_floods(network, entries, at, flags)
    invariant flags_doubts(entries[..at], flags)

    add_flags(edit flags, entry.line, carry_out(edit progress, open, entry.action))
    open_pipes.update(edit open, entry)
  }

  flags
}

fn add_flags(edit flags: List<Flag>, line: Size, problems: [Problem]) {
  claim (old flags).is_prefix_of(flags)
  claim every problem in problems { flags.has(Flag { line, problem }) }
  claim every flag in flags[old flags.size..] { flag.line == line and problems.has(flag.problem) }

  for problem in problems { flags.push_unique(Flag { line, problem }) }
}

// Returns the problems with doing it.
fn carry_out(edit progress: Progress, open: [OpenPipe], action: Action) -> List<Problem> {
  claim progress.positions
    == if action is :move(valve, position) {
      (old progress.positions).with_item_at(valve, position)
    } else {
      old progress.positions
    }

  claim if action is :open_up(pipe) | :confirm_dry(pipe)
      and is_live(progress.network, progress.positions, pipe) {
    result.size == 1 and result[0] is :live_pipe(found, _) and found == pipe
  }

  claim every pipe: Size {
    if action is :move(_, :open)
        and lists(open, pipe)
        and gets_wet(progress.network, old progress.positions, progress.positions, pipe) {
      any problem in result { is_flood(problem, action, pipe) }
    }
  }

  claim if action is :doubt(doubt) { result == [:doubt(doubt)] }
  claim every problem in result {
    match problem {
      :live_pipe(pipe, _) =>
        needs_dry(action, pipe) and is_live(progress.network, progress.positions, pipe)
      :lets_water_in(_, flooded) => is_flood(problem, action, flooded.pipe)
        and lists(open, flooded.pipe)
        and gets_wet(progress.network, old progress.positions, progress.positions, flooded.pipe)
      else => true
    }
  }

  if action is :move(valve, :open) {
    return open_valve(edit progress, open, valve).map(flooded => :lets_water_in(valve, flooded))
  }

  progress.apply(action)
  if problem_with(edit progress, open, action) is some(problem) { [problem] } else { [] }
}

// Returns the open pipes that were dry just before, and are live now.
fn open_valve(edit progress: Progress, open: [OpenPipe], valve: Size) -> List<OpenPipe> {
  claim valve < old progress.positions.size
    and progress.positions == (old progress.positions).with_item_at(valve, :open)
  claim every each: OpenPipe {
    result.has(each)
      == (open.has(each)
        and gets_wet(progress.network, old progress.positions, progress.positions, each.pipe))
  }

  var dry = List<OpenPipe>(), flooded = List<OpenPipe>()
  for at, each in open {
    invariant every seen: OpenPipe {
      dry.has(seen)
        == (open[..at].has(seen) and not is_live(progress.network, progress.positions, seen.pipe))
    }

    if not progress.is_live(each.pipe) { dry.push(each) }
  }

  progress.apply(:move(valve, :open))
  for at, each in dry {
    invariant every seen: OpenPipe {
      flooded.has(seen)
        == (dry[..at].has(seen) and is_live(progress.network, progress.positions, seen.pipe))
    }

    if progress.is_live(each.pipe) { flooded.push(each) }
  }

  flooded
}

fn problem_with(edit progress: Progress, open: [OpenPipe], action: Action) -> Problem? {
  claim (result is some(:live_pipe(..)))
    == (action is :open_up(pipe) | :confirm_dry(pipe)
      and is_live(progress.network, progress.positions, pipe))
  claim if result is some(:live_pipe(pipe, _)) { needs_dry(action, pipe) }
  claim if action is :doubt(doubt) { result == :doubt(doubt) }

  match action {
    :move(..) => none
    :open_up(pipe) | :confirm_dry(pipe) => :live_pipe(pipe, try progress.feeder(pipe))
    :close_up(pipe) => if open_pipes.includes(open, pipe) { none } else { :not_open(pipe) }
    :confirm(valve, position) if progress.positions[valve] != position =>
      :wrong_position(valve, position)
    :confirm(..) => none
    :doubt(doubt) => :doubt(doubt)
  }
}

pub fn replay(network: Network, entries: [Entry]) -> List<Position> {
  claim result == positions_after(network, entries)

  var positions = network.normal_positions()
  for entry in entries {
    if entry.action is :move(valve, position) { positions[valve] = position }
  }

  positions
}

fn out_of_normal(network: Network, positions: [Position]) -> List<Size> {
  require positions.size == network.valves.size
  claim every at, valve in network.valves { result.has(at) == (positions[at] != valve.normal) }
  claim every valve in result { valve < network.valves.size }

  var moved = List<Size>()
  for at, valve in network.valves {
    if positions[at] != valve.normal { moved.push(at) }
  }

  moved
}
