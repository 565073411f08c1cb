// The editor's state, and what the planner can do to it. There's no drawing or saving here.
import extra/tui { Event }
import ./document { Document }

const page_lines = 10

// Something to read, which covers the steps until it's closed.
pub data Page { title: Text, lines: Frozen<List<Text>> }

pub data App {
  document: Document,
  page: Page? = none,
  // A message that lasts until the next key.
  notice: Text = "",
}

// Returns false if the key has nothing to do with the text.
pub fn App.edit_text(edit self, event: Event) -> Bool {
  line = @document.caret_line
  var is_handled = true
  match event {
    :key(:enter, :plain) =>
      @document.change((edit editor) => { _ = editor.handle_event(:paste("\n")) })
    :key(:page_up, :plain) => @document.go_to_line(line - page_lines)
    :key(:page_down, :plain) => @document.go_to_line(line + page_lines)
    :key(:home, :ctrl) => @document.go_to_line(0)
    :key(:end, :ctrl) => @document.change((edit editor) => editor.set_cursor(editor.text().size))
    :key(:char('z'), :ctrl) => @document.change((edit editor) => { _ = editor.undo() })
    :key(:char('z'), :alt) => @document.change((edit editor) => { _ = editor.redo() })
    else => @document.change((edit editor) => { is_handled = editor.handle_event(event) })
  }

  is_handled
}

// After the last flagged step, this goes around to the first.
pub fn App.go_to_next_flag(edit self) {
  line = @document.caret_line
  flags = @document.procedure.flags
  next = flags.first_where(flag => flag.line > line) else flags.first()
  if next is some(flag) { @document.go_to_line(flag.line) } else { @notice = "No step is flagged." }
}

pub fn App.toggle_page(edit self, title: Str, text: Str) {
  is_open = @page is some(page) and page.title == title
  @page = if is_open {
    none
  } else {
    Page { title, lines: Frozen.of(text.lines().map(line => Text(line))) }
  }
}
