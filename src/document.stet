// The text that's being edited, and what follows from it.
import extra/tui { Editor }
import ./flags { examine }
import ./lines { read_lines }
import ./network { Network }
import ./open_pipes
import ./positions { find_left_out }
import ./procedure { Procedure, follow, follows_from, is_examined, with_time_flags }
import ./situation { Situation, at_line }

// The whole state is copied for each key, so what's large is Frozen.
pub type Document {
  pub readonly network: Frozen<Network>,
  pub readonly editor: Editor,
  pub readonly text: Text,
  pub readonly procedure: Frozen<Procedure>,
  pub readonly caret_line: Size,
  pub readonly situation: Frozen<Situation>,
}
  // What's shown is never out of date.
  claim @text == @editor.text()
  claim (@procedure.lines, @procedure.entries) == read_lines(@network.value, @text)
  claim is_examined(@network.value, @procedure.value)
  claim @procedure.flags
    == with_time_flags(@procedure.lines, examine(@network.value, @procedure.entries))
  claim follows_from(@network.value, @text, @procedure.value)
  claim @caret_line == @editor.before_cursor.count("\n")
  claim @situation.value == at_line(@network.value, @procedure.entries, @caret_line)

pub fn Document.new(take network: Network, text: Str) -> Document {
  claim result.text == text

  var editor = Editor.with_text(text, [])
  editor.set_cursor(0)
  procedure = Frozen.of(follow(network, editor.text()))
  caret_line = editor.before_cursor.count("\n")
  situation = Frozen.of(at_line(network, procedure.entries, caret_line))
  Document {
    network: Frozen.of(network),
    text: editor.text(),
    editor,
    procedure,
    caret_line,
    situation,
  }
}

// Every edit, and every move of the caret, comes through here.
pub fn Document.change(edit self, apply: fn(edit Editor)) {
  apply(edit @editor)
  text = @editor.text()
  caret_line = @editor.before_cursor.count("\n")
  if text == @text and caret_line == @caret_line { return }
  if text != @text {
    @procedure = Frozen.of(follow(@network.value, text, @procedure.value))
  }

  @situation = Frozen.of(at_line(@network.value, @procedure.entries, caret_line))
  (@text, @caret_line) = (text, caret_line)
}

// The part of the caret's line that's before the caret.
pub fn Document.line_before_caret(self) -> Str {
  (before, after) = @editor.before_cursor.cut_last('\n')
  after else before
}

// Puts the caret at the start of the line, or of the nearest line that there is.
pub fn Document.go_to_line(edit self, line: Int) {
  earlier = @text.split('\n').list().first_items(line.clamp(0, @procedure.lines.size - 1))
  offset = earlier.sum(each => each.size + 1)
  @change((edit editor) => editor.set_cursor(offset))
}
