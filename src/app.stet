// The editor's state, and what the planner can do to it. There's no drawing or saving here.
import extra/tui { Event }
import ./checklist
import ./completion { Suggestions }
import ./document { Document }
import ./reopening

const page_lines = 10

// Something to read, which covers the steps until it's closed.
pub data Page { title: Text, lines: Frozen<List<Text>> }

fn Page.new(title: Str, text: Str) -> Page {
  Page { title, lines: Frozen.of(text.lines().map(line => Text(line))) }
}

pub data Save { overwrites: Bool = false, then_quits: Bool = false }

// Work for the code that has the files.
pub type Request = save(Save) | save_checklist(Text)

// Something that the next key answers.
pub type Question = save_before_quitting | overwrite(Save)

pub data App {
  document: Document,
  file_name: Text,
  // The text as it was last loaded or saved.
  saved_text: Text,
  request: Request? = none,
  question: Question? = none,
  page: Page? = none,
  suggestions: Suggestions? = none,
  // A message that lasts until the next key.
  notice: Text = "",
}

pub fn App.new(take document: Document, file_name: Str) -> App {
  App { saved_text: document.text, document, file_name }
}

pub fn App.has_unsaved_changes(self) -> Bool { @document.text != @saved_text }

// Returns false if the key has nothing to do with the names that are suggested, which then go away.
pub fn App.use_suggestions(edit self, event: Event) -> Bool {
  var suggestions = @suggestions.take() else return false
  match event {
    :key(:tab, :plain) => suggestions.accept(edit @document)
    :key(:escape, _) => {}
    :key(:up | :down, :plain) => {
      suggestions.move_by(if event is :key(:up, _) { -1 } else { 1 })
      @suggestions = suggestions
    }
    else => return false
  }

  true
}

pub fn App.complete_name(edit self) {
  match completion.suggest(@document) {
    none => @notice = "There's no name to complete here."
    some(only) if only.assets.value.size == 1 => only.accept(edit @document)
    some(several) => @suggestions = several
  }
}

// Returns false if the key has nothing to do with the text.
pub fn App.edit_text(edit self, event: Event) -> Bool {
  line = @document.caret_line
  var is_handled = true
  match event {
    :key(:enter, :plain) =>
      @document.change((edit editor) => { _ = editor.handle_event(:paste("\n")) })
    :key(:page_up, :plain) => @document.go_to_line(line - page_lines)
    :key(:page_down, :plain) => @document.go_to_line(line + page_lines)
    :key(:home, :ctrl) => @document.go_to_line(0)
    :key(:end, :ctrl) => @document.change((edit editor) => editor.set_cursor(editor.text().size))
    :key(:char('z'), :ctrl) => @document.change((edit editor) => { _ = editor.undo() })
    :key(:char('z'), :alt) => @document.change((edit editor) => { _ = editor.redo() })
    else => @document.change((edit editor) => { is_handled = editor.handle_event(event) })
  }

  if event is :key(:char(_) | :backspace, :plain) {
    @suggestions = completion.suggest_unasked(@document)
  }

  is_handled
}

// After the last flagged step, this goes around to the first.
pub fn App.go_to_next_flag(edit self) {
  line = @document.caret_line
  flags = @document.procedure.flags
  next = flags.first_where(flag => flag.line > line) else flags.first()
  if next is some(flag) { @document.go_to_line(flag.line) } else { @notice = "No step is flagged." }
}

// Adds the steps at the end, wherever the caret is, as one change for undo.
pub fn App.draft_reopening(edit self) {
  claim @document.text.starts_with(old @document.text)
  claim if reopening.have_ascii_names(old @document.network.value, old @document.procedure.value) {
    @document.procedure.left_out == [] and @document.procedure.left_open == []
  }

  steps = reopening.draft(@document.network.value, @document.procedure.value)
  if steps.is_empty() {
    @notice = "Every valve ends in its normal position, so there's nothing to reopen."
    return
  }

  end = @document.text.size
  addition = reopening.addition(@document.text, steps)
  spec before = @document
  @document.change((edit editor) => {
    editor.end_undo_step()
    _ = editor.replace(end, end, addition)
    editor.end_undo_step()
  })

  prove @document.text == before.text + addition
  proof if reopening.have_ascii_names(before.network.value, before.procedure.value) {
    reopening.draft_restores(
      before.network.value, before.text, before.procedure.value, steps, addition,
      @document.procedure.value,
    )
  }

  @notice = "Drafted {steps.size.with_noun("step", "steps")}. Ctrl-Z takes the draft away."
}

pub fn App.print_checklist(edit self) {
  text = checklist.write(@document.network.value, @document.procedure.value, @file_name)
  @page = Page("Checklist", text)
  @request = :save_checklist(text)
}

pub fn App.toggle_page(edit self, title: Str, text: Str) {
  is_open = @page is some(page) and page.title == title
  @page = if is_open { none } else { Page(title, text) }
}
