// Loads and saves the planner's steps, and saves the checklist.
import io
import ./checklist

// The file no longer holds what this editor last read or saved.
pub data ChangedElsewhere {}

pub data NotAChecklist {}

pub fn read_steps(path: Path) -> Text { plain_lines(io.read_text(path)) }

// A file that isn't there yet is an empty procedure.
pub fn load_steps(path: Path) -> Text {
  read_steps(path) catch io.Error { reason: :missing, .. } { "" }
}

// Undoes what other editors add: a byte-order mark, and line breaks that aren't LF.
fn plain_lines(text: Str) -> Text {
  text.trim_prefix("\u{feff}").replace("\r\n", "\n").replace("\r", "\n")
}

// Only replaces a file that holds `expected`, unless that's none.
pub fn save_steps(path: Path, text: Str, expected: Text?) {
  io.update(path, held => {
    if held is some(bytes)
        and expected is some(known)
        and plain_lines(bytes.utf8_lossy()) != plain_lines(known) {
      fail ChangedElsewhere {}
    }

    copy text.bytes
  })
}

// Keeps the steps in a new file in the working folder, and returns its name.
pub fn rescue_steps(text: Str) -> Text {
  var number = 0
  loop {
    number += 1
    io.save_new("unsaved-steps-{number}.txt", text) catch io.Error { reason: :exists, .. } {
      continue
    }

    return "unsaved-steps-{number}.txt"
  }
}

// Only replaces an earlier checklist, so that a slip can't destroy the steps or the network.
pub fn save_checklist(path: Path, text: Str) {
  io.update(path, held => {
    if held is some(bytes) and not bytes.is_empty() and not bytes.starts_with(checklist.title) {
      fail NotAChecklist {}
    }

    copy text.bytes
  })
}
