// The text that's being edited, and what follows from it.
import extra/tui { Editor }
import ./network { Network }
import ./procedure { Procedure, follow }

// The whole state is copied for each key, so what's large is Frozen.
pub type Document {
  pub readonly network: Frozen<Network>,
  pub readonly editor: Editor,
  pub readonly text: Text,
  pub readonly procedure: Frozen<Procedure>,
}
  // What's shown is never out of date.
  claim @text == @editor.text() and @procedure.value == follow(@network.value, @text)

pub fn Document.new(take network: Network, text: Str) -> Document {
  var editor = Editor.with_text(text, [])
  editor.set_cursor(0)
  procedure = Frozen.of(follow(network, editor.text()))
  Document { network: Frozen.of(network), text: editor.text(), editor, procedure }
}

// Every edit, and every move of the caret, comes through here.
pub fn Document.change(edit self, apply: fn(edit Editor)) {
  apply(edit @editor)
  text = @editor.text()
  if text != @text {
    @procedure = Frozen.of(follow(@network.value, text))
    @text = text
  }
}

pub fn Document.caret_line(self) -> Size { @editor.before_cursor.count("\n") }

// The part of the caret's line that's before the caret.
pub fn Document.line_before_caret(self) -> Str {
  (before, after) = @editor.before_cursor.cut_last('\n')
  after else before
}

// Puts the caret at the start of the line, or of the nearest line that there is.
pub fn Document.go_to_line(edit self, line: Int) {
  earlier = @text.split('\n').list().first_items(line.clamp(0, @procedure.lines.size - 1))
  offset = earlier.sum(each => each.size + 1)
  @change((edit editor) => editor.set_cursor(offset))
}
