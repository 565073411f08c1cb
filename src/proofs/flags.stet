// Why no open pipe is ever live in a procedure that has no flag.
part of flags

// A pipe is dry when it becomes open, and after that only an opening could make it live.
proof fn stays_dry(network: Network, entries: [Entry], flags: [Flag], done: Int, pipe: Size) {
  require flags.size == 0 and 0 <= done <= entries.size and is_open(entries[..done], pipe)
  require flags_live_pipes(network, entries, entries.size, flags)
  require flags_floods(network, entries, entries.size, flags)
  claim not is_live(network, positions_after(network, entries[..done]), pipe)
  decreases done

  last = done - 1
  if entries[last].action != :open_up(pipe) {
    stays_dry(network, entries, flags, last, pipe)
    if entries[last].action is :move(_, :shut) and pipe < network.pipes.size {
      before = positions_after(network, entries[..last])
      after = positions_after(network, entries[..done])
      supply.no_route_is_gained(network, before, after, network.pipes[pipe].from)
    }
  }
}
