// All that follows from a procedure's text: its steps, their flags, and what's left at the end.
import ./flags { Flag, examine }
import ./lines { Entry, Line, is_reading_of, read_lines }
import ./network { Network }
import ./open_pipes { OpenPipe, lists_open }
import ./positions { find_left_out, lists_left_out }
import ./timetable { runs_forward }

pub data Procedure {
  lines: List<Line>,
  entries: List<Entry>,
  flags: List<Flag>,
  // Those of the flags that depend only on the entries.
  entry_flags: List<Flag>,
  // The valves that are out of their normal positions at the end.
  left_out: List<Size>,
  left_open: List<OpenPipe>,
}

pub spec fn follows_from(network: Network, text: [u8], procedure: Procedure) -> Bool {
  opaque
  is_reading_of(network, text, procedure.lines, procedure.entries)
    and lists_left_out(network, procedure.entries, procedure.left_out)
    and lists_open(procedure.entries, procedure.left_open)
}

pub fn follow(network: Network, text: Str) -> Procedure {
  claim (result.lines, result.entries) == read_lines(network, text)
  claim result.entry_flags == examine(network, result.entries)
  claim result.left_out == find_left_out(network, result.entries)
  claim result.flags == all_flags(result.lines, result.entry_flags)
  claim follows_from(network, text, result)
  claim if result.flags.size == 0 { runs_forward(result.lines) }

  (lines, entries) = read_lines(network, text)
  (entry_flags, left_out) = (examine(network, entries), find_left_out(network, entries))
  flags = all_flags(lines, entry_flags)
  left_open = open_pipes.after(entries)
  Procedure { lines, entries, flags, entry_flags, left_out, left_open }
}

// Adds the flags for times, in the order of the lines.
pub fn all_flags(lines: [Line], entry_flags: [Flag]) -> List<Flag> {
  claim every flag in entry_flags { result.has(flag) }
  claim every flag in result { entry_flags.has(flag) or flag.problem is :earlier_time(..) }
  claim if result.size == 0 { runs_forward(lines) }

  (timetable.find_flags(lines) + entry_flags).sorted_by(flag => flag.line)
}
