// Which pipes have been opened up, and not closed up since.
import ./procedure { Entry }

// `line` is where it became open.
pub data OpenPipe { pipe: Size, line: Size }

// Returns the pipes that are open once these have been done, in the order that they became open.
pub fn after(entries: [Entry]) -> List<OpenPipe> {
  var open = List<OpenPipe>()
  for entry in entries { update(edit open, entry) }
  open
}

pub fn update(edit open: List<OpenPipe>, entry: Entry) {
  match entry.action {
    :open_up(pipe) if not includes(open, pipe) => open.push(OpenPipe { pipe, line: entry.line })
    :close_up(pipe) => open.retain(each => each.pipe != pipe)
    else => {}
  }
}

pub fn includes(open: [OpenPipe], pipe: Size) -> Bool { open.any(each => each.pipe == pipe) }
