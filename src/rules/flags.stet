// Which actions have to be flagged, as the claims state it.
part of flags

// Whether this entry opens up a pipe, or checks that it's dry, when the entries before it have left
// it connected to a source.
pub spec fn finds_live_pipe(network: Network, entries: [Entry], at: Int) -> Bool {
  0 <= at < entries.size
    and entries[at].action is :open_up(pipe) | :confirm_dry(pipe)
    and is_live(network, positions_after(network, entries[..at]), pipe)
}

pub spec fn is_live_flag(flag: Flag, entry: Entry) -> Bool {
  flag.line == entry.line and flag.problem is :live_pipe(pipe, _) and needs_dry(entry.action, pipe)
}

pub spec fn needs_dry(action: Action, pipe: Size) -> Bool {
  action == :open_up(pipe) or action == :confirm_dry(pipe)
}

// Whether each live pipe that's opened up or checked is flagged on its line, and no dry one is.
pub spec fn flags_live_pipes(network: Network, entries: [Entry], done: Int, flags: [Flag]) -> Bool {
  done <= entries.size
    and (every at in 0..done {
      if finds_live_pipe(network, entries, at) {
        any flag in flags { is_live_flag(flag, entries[at]) }
      }
    })
    and every flag in flags {
      if flag.problem is :live_pipe(..) {
        any at in 0..done {
          finds_live_pipe(network, entries, at) and is_live_flag(flag, entries[at])
        }
      }
    }
}

// Whether this entry opens a valve, and so connects an open pipe that was dry to a source.
pub spec fn floods(network: Network, entries: [Entry], at: Int, pipe: Size) -> Bool {
  0 <= at < entries.size
    and entries[at].action is :move(_, :open)
    and is_open(entries[..at], pipe)
    and gets_wet(
      network,
      positions_after(network, entries[..at]),
      positions_after(network, entries[..at + 1]),
      pipe,
    )
}

pub spec fn gets_wet(network: Network, before: [Position], after: [Position], pipe: Size) -> Bool {
  not is_live(network, before, pipe) and is_live(network, after, pipe)
}

pub spec fn is_flood_flag(flag: Flag, entry: Entry, pipe: Size) -> Bool {
  flag.line == entry.line and is_flood(flag.problem, entry.action, pipe)
}

pub spec fn is_flood(problem: Problem, action: Action, pipe: Size) -> Bool {
  problem is :lets_water_in(valve, open) and open.pipe == pipe and action == :move(valve, :open)
}

// Whether each pipe that an opening floods is flagged on its line, and no other is.
pub spec fn flags_floods(network: Network, entries: [Entry], done: Int, flags: [Flag]) -> Bool {
  done <= entries.size
    and (every at in 0..done {
      every pipe: Size {
        if floods(network, entries, at, pipe) {
          any flag in flags { is_flood_flag(flag, entries[at], pipe) }
        }
      }
    })
    and every flag in flags {
      if flag.problem is :lets_water_in(_, open) {
        any at in 0..done {
          floods(network, entries, at, open.pipe) and is_flood_flag(flag, entries[at], open.pipe)
        }
      }
    }
}

// Whether no open pipe is connected to a source at any point, even within a step.
pub spec fn keeps_open_pipes_dry(network: Network, entries: [Entry]) -> Bool {
  every done in 0..=entries.size {
    every pipe: Size {
      if is_open(entries[..done], pipe) {
        not is_live(network, positions_after(network, entries[..done]), pipe)
      }
    }
  }
}

// Whether each doubt, such as a command that doesn't count, is flagged on its line.
pub spec fn flags_doubts(entries: [Entry], flags: [Flag]) -> Bool {
  every entry in entries {
    if entry.action is :doubt(doubt) {
      flags.has(Flag { line: entry.line, problem: :doubt(doubt) })
    }
  }
}
