// All that follows from a procedure's text: its steps, their flags, and what's left at the end.
import ./flags { Flag, examine }
import ./lines { Entry, Line, is_reading_of, read_lines }
import ./network { Network }
import ./open_pipes { OpenPipe, lists_open }
import ./positions { find_left_out, lists_left_out }
import ./timetable { runs_forward }

pub data Procedure {
  lines: List<Line>,
  entries: List<Entry>,
  // These are in the order of the lines, with a line's flags for its times before its others.
  flags: List<Flag>,
  // The valves that are out of their normal positions at the end.
  left_out: List<Size>,
  left_open: List<OpenPipe>,
}

pub spec fn follows_from(network: Network, text: [u8], procedure: Procedure) -> Bool {
  opaque
  is_reading_of(network, text, procedure.lines, procedure.entries)
    and lists_left_out(network, procedure.entries, procedure.left_out)
    and lists_open(procedure.entries, procedure.left_open)
}

// Whether what was found from the entries is just what a fresh search would find.
pub spec fn is_examined(network: Network, procedure: Procedure) -> Bool {
  without_time_flags(procedure.flags) == examine(network, procedure.entries)
    and procedure.left_out == find_left_out(network, procedure.entries)
    and lists_left_out(network, procedure.entries, procedure.left_out)
}

// `earlier` is what followed from the text before an edit. It only saves time: a pipe that's opened
// up may cost a search of the network, and most keys change no action.
pub fn follow(network: Network, text: Str, earlier: read Procedure? = none) -> Procedure {
  proved require if earlier is some(known) { is_examined(network, known) }
  claim (result.lines, result.entries) == read_lines(network, text)
  claim is_examined(network, result)
  claim result.flags == with_time_flags(result.lines, examine(network, result.entries))
  claim follows_from(network, text, result)
  claim if result.flags.size == 0 { runs_forward(result.lines) }

  (lines, entries) = read_lines(network, text)
  (entry_flags, left_out) = if earlier is some(known) and known.entries == entries {
    (without_time_flags(known.flags), copy known.left_out)
  } else {
    (examine(network, entries), find_left_out(network, entries))
  }

  flags = with_time_flags(lines, entry_flags)
  left_open = open_pipes.after(entries)
  Procedure { lines, entries, flags, left_out, left_open }
}

// Compares the times afresh, since one can change while the actions stay the same.
pub fn with_time_flags(lines: [Line], entry_flags: [Flag]) -> List<Flag> {
  claim every flag in entry_flags { result.has(flag) }
  claim every flag in result { entry_flags.has(flag) or flag.problem is :earlier_time(..) }
  claim if result.size == 0 { runs_forward(lines) }
  claim without_time_flags(result) == without_time_flags(entry_flags)

  time_flags = timetable.find_flags(lines)
  var flags = List<Flag>(), done: Size = 0
  for at, flag in entry_flags {
    invariant without_time_flags(flags) == without_time_flags(entry_flags[..at])

    while done < time_flags.size and time_flags[done].line <= flag.line {
      flags.push(time_flags[done])
      done += 1
    }

    flags.push(flag)
  }

  flags + time_flags[done..]
}

fn without_time_flags(flags: [Flag]) -> List<Flag> {
  flags.filter(flag => flag.problem is not :earlier_time(..))
}
