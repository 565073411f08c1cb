// Which pipes have been opened up, and not closed up since.
import ./lines { Entry }

// `line` is where it became open.
pub data OpenPipe { pipe: Size, line: Size }

pub spec fn is_open(entries: [Entry], pipe: Size) -> Bool {
  last = entries.last() else return false
  last.action == :open_up(pipe)
    or (last.action != :close_up(pipe) and is_open(entries[..entries.size - 1], pipe))
}

pub spec fn lists(open: [OpenPipe], pipe: Size) -> Bool {
  any each in open { each.pipe == pipe }
}

// Whether these are just the pipes that are open once the entries have been done.
pub spec fn lists_open(entries: [Entry], open: [OpenPipe]) -> Bool {
  every pipe: Size { lists(open, pipe) == is_open(entries, pipe) }
}

// Returns the pipes that are open once these have been done, in the order that they became open.
pub fn after(entries: [Entry]) -> List<OpenPipe> {
  claim lists_open(entries, result)

  var open = List<OpenPipe>()
  for entry in entries { update(edit open, entry) }
  open
}

pub fn update(edit open: List<OpenPipe>, entry: Entry) {
  claim every pipe: Size {
    lists(open, pipe)
      == (entry.action == :open_up(pipe)
        or (entry.action != :close_up(pipe) and lists(old open, pipe)))
  }

  match entry.action {
    :open_up(pipe) if not includes(open, pipe) => open.push(OpenPipe { pipe, line: entry.line })
    :close_up(pipe) => open.retain(each => each.pipe != pipe)
    else => {}
  }
}

pub fn includes(open: [OpenPipe], pipe: Size) -> Bool { open.any(each => each.pipe == pipe) }
