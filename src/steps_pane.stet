// Draws the steps, with their numbers beside them and their flags below them.
import unicode
import extra/tui { Frame, Run, Style, StyledRange }
import ./completion { Suggestions }
import ./document { Document }
import ./lines { Line }
import ./styles
import ./wording

const max_suggestion_rows = 6

// A row of the screen. A line of the text takes one or more.
data Row { margin: Run = Run { text: "" }, runs: List<Run> }

type Layout { document: read Document, lines: List<Str>, margin_width: Size, text_width: Size }

// Once the text is too long for the frame, the caret stays near the middle, so that the steps on
// both sides of it are in view.
pub fn draw(edit frame: Frame, document: Document) {
  lines = document.text.split('\n').list()
  margin_width = max("{lines.size}".size, 2) + 4

  // The last column is kept for the caret.
  text_width = frame.columns - margin_width - 1
  if text_width < 1 { return }
  layout = Layout { document, lines, margin_width, text_width }

  line = document.caret_line
  var rows = layout.rows(line)
  (column, row_in_line) = locate(layout.text_rows(line), document.line_before_caret().size)
  var caret_row = row_in_line
  for later in line + 1..min(line + frame.rows, lines.size) { rows.append(layout.rows(later)) }
  for earlier in reverse max(line - frame.rows, 0)..line {
    above = layout.rows(earlier)
    caret_row += above.size
    rows = above + rows
  }

  first = max(min(caret_row - frame.rows / 2, rows.size - frame.rows), 0)
  for at, row in rows[first..].first_items(frame.rows) {
    frame.put(0, at, row.margin.text, row.margin.style)
    frame.put_row(margin_width, at, row.runs)
  }

  // Spaces at the end of a row may run past its edge.
  frame.cursor = (margin_width + min(column, text_width), caret_row - first)
}

// Returns the column and the row of a byte offset in a wrapped line.
fn locate(rows: [List<Run>], offset: Size) -> (Size, Size) {
  var left = offset
  for at, runs in rows {
    text = runs.map(run => run.text).join("")
    if left < text.size or at == rows.size - 1 { return (tui.display_width(text[..left]), at) }
    left -= text.size
  }

  (0, 0)
}

fn Layout.rows(self, line: Size) -> List<Row> {
  flags = @document.procedure.flags.filter(flag => flag.line == line)
  var rows = @text_rows(line).map(runs => Row { runs })
  rows[0].margin = @margin(line, not flags.is_empty())
  for flag in flags {
    message = Run {
      text: wording.problem(@document.network.value, @document.procedure.lines, flag.problem),
      style: styles.alarm,
    }

    for at, runs in tui.wrap([message], @text_width) {
      mark = if at == 0 { "└ " } else { "" }
      rows.push(Row {
        margin: Run { text: mark.pad_start(@margin_width), style: styles.alarm },
        runs,
      })
    }
  }

  rows
}

fn Layout.text_rows(self, line: Size) -> List<List<Run>> {
  // A tab is shown as one space, so that columns can be counted from the text.
  runs =
    tui.styled_runs(@lines[line].replace("\t", " "), highlights(@document.procedure.lines[line]))
  rows = tui.wrap(runs, @text_width)
  if rows.is_empty() { [[]] } else { rows }
}

fn Layout.margin(self, line: Size, is_flagged: Bool) -> Run {
  :step(number) = @document.procedure.lines[line].kind else return Run { text: "" }
  label = "{number}. ".pad_start(@margin_width - 1)
  if is_flagged {
    Run { text: "!{label}", style: styles.alarm }
  } else {
    Run { text: " {label}", style: styles.muted }
  }
}

fn highlights(line: Line) -> List<StyledRange> {
  if line.kind is :heading {
    return [StyledRange { start: 0, end: line.indent + line.body.size, style: styles.heading }]
  }

  line.words.filter_map(word => {
    style: Style = match word.meaning {
      :name(:valve(_)) => styles.valve
      :name(:pipe(_)) => styles.pipe
      :unknown_name => styles.unknown_name
      :other(_) => return none
    }

    start = line.indent + word.start
    StyledRange { start, end: start + word.text.size, style }
  })
}

// Draws a list under the word at the frame's cursor, or above it if there's more room there.
pub fn draw_suggestions(edit frame: Frame, document: Document, suggestions: Suggestions) {
  (column, row) = frame.cursor else return
  assets = suggestions.assets.value
  below = frame.rows - row - 1
  height = min(min(assets.size, max_suggestion_rows), max(row, below))
  if height < 1 { return }

  first = max(suggestions.selected + 1 - height, 0)
  network = document.network.value
  labels = assets[first..first + height].map(
    asset => " {network.name_of(asset)}  {network.place_of(asset)} "
  )
  width = min(labels.map(label => tui.display_width(label)).max() else 0, frame.columns)
  word_start = column - tui.display_width(completion.typed_part(document))
  left = (word_start - 1).clamp(0, frame.columns - width)
  top = if height <= below { row + 1 } else { row - height }
  for at, label in labels {
    style = if first + at == suggestions.selected { styles.selected } else { styles.suggestion }
    frame.put(left, top + at, unicode.fit(label, width), style)
  }
}
