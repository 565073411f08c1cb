// A Session runs the view with no terminal.
import unicode
import ./checklist
import ./document { Document }
import ./samples { example, example_steps }

const up = "\x1b[A"
const down = "\x1b[B"
const right = "\x1b[C"
const to_end = "\x1b[F"
const backspace = "\x7f"
const next_flag = "\x0e"
const lists = "\x1bOQ"
const escape = "\x1b"
const reopen = "\x12"
const undo = "\x1a"
const redo = "\x1bz"

type Desk { app: App, session: ui.Session, frame: tui.Frame }

fn Desk.new(text: Str = "", size: (Int, Int) = (110, 30)) -> Desk {
  var desk = Desk {
    app: App.new(Document.new(example, text), "steps.txt"),
    session: ui.Session.new(size),
    frame: tui.Frame.new(size),
  }

  desk.press("")
  desk
}

fn Desk.press(edit self, keys: Str) {
  @session.send_keys(keys)
  @frame = @session.render((edit provider) => with ui.View = edit provider { show(edit @app) })
}

fn Desk.shows(self, text: Str) -> Bool { @frame.text().contains(text) }

// Returns the caret's row of the screen, as far as the caret.
fn Desk.before_caret(self) -> Text {
  (column, row) = @frame.cursor else panic("there's no caret")
  unicode.truncate(@frame.text().lines()[row], column, "")
}

test "steps are numbered as they're typed" {
  var desk = Desk()
  desk.press("# Burst\rShut V2\r\rShut V3")
  expect desk.shows("│      # Burst") and desk.shows("│   1. Shut V2")
  expect desk.before_caret() == "│   2. Shut V3"
}

test "a flag is shown below its step until the cause is mended" {
  var desk = Desk()
  desk.press("Shut V2\rCut P3")
  expect desk.shows("!  2. Cut P3") and desk.shows("└ P3 is still live, fed through V3")
  desk.press("{up}\x05 and V3")
  expect desk.shows("   2. Cut P3") and not desk.shows("still live")
  desk.press(undo)
  expect desk.shows("still live")
}

test "Ctrl-N goes to each flagged step in turn" {
  var desk = Desk("Wait\nShut V99\nWait\nCut P3")
  for line in [1, 3, 1] {
    desk.press(next_flag)
    expect desk.app.document.caret_line == line
  }

  desk = Desk("Wait")
  desk.press(next_flag)
  expect desk.shows("No step is flagged.")
}

test "the title counts the flags, wherever they are" {
  expect Desk("Wait\n".repeat(99) + "Cut P3 and P4").shows("2 flags in steps.txt")
}

test "a flag's step number follows the text, even if no action changes" {
  var desk = Desk("\nShut V3 and V4.\nCut P5.\nOpen V3.")
  expect desk.shows("└ Opening V3 lets water into P5, open since step 2.")
  desk.press("Wait")
  expect desk.shows("└ Opening V3 lets water into P5, open since step 3.")
}

test "a time's flag goes as soon as the heading above it says \"Next day\"" {
  var desk = Desk("At 23:00, shut V3 and V4.\n# Repair\nAt 00:30, cut P5.")
  expect desk.shows("└ 00:30 is earlier than 23:00 in step 1.")
  desk.press("{down}{to_end}{backspace.repeat(6)}Next da")
  expect desk.shows("1 flag in")
  desk.press("y")
  expect desk.shows("# Next day") and not desk.shows("is earlier") and not desk.shows("flag in")
  desk.press(backspace)
  expect desk.shows("└ 00:30 is earlier than 23:00 in step 1.")
}

// Presses Ctrl-N this many times, and returns the lines that it goes to, counted from 1.
fn Desk.visit_flags(edit self, count: Size) -> List<Int> {
  List.filled_by(count, _ => {
    @press(next_flag)
    @app.document.caret_line + 1
  })
}

test "mending a time takes its flag from among the others, which stay" {
  var desk = Desk("At 10:00, shut V3.\nCut P3.\nAt 09:00, shut V4.\nShut V99.")
  expect desk.shows("3 flags in")
  expect desk.visit_flags(4) == [2, 3, 4, 2]
  desk.press("{up}{right.repeat(5)}{backspace.repeat(2)}08")
  expect desk.shows("1. At 08:00, shut V3.") and desk.shows("2 flags in")
  expect desk.visit_flags(3) == [2, 4, 2]
}

test "the caret stays in view in a long text, and in a long line" {
  var desk = Desk("Wait\n".repeat(99) + "wait ".repeat(900) + "水 end")
  desk.press("\x1b[6~".repeat(5) + "\x05")
  expect desk.before_caret() == "│   51. Wait" and desk.shows("45. Wait") and desk.shows("57. Wait")
  desk.press("\x1b[1;5F")
  expect desk.before_caret().ends_with("水 end")
  desk.press("\x1b[1;5H{up}{down}")
  expect desk.app.document.caret_line == 1
}

test "the lists follow the caret, and the end of the procedure doesn't" {
  var desk = Desk("# Burst\nShut V3\nShut V4\nOpen V10\n")
  expect desk.shows("Before the first step") and desk.shows("Valves shut: none")
  expect desk.shows("Shut as normal (1)") and desk.shows("V3 shut, V4 shut, V10 open")

  desk.press(down.repeat(2))
  expect desk.shows("After step 2") and desk.shows("│ V3, V4 ") and desk.shows("│ Weir Close ")
  expect desk.shows("│ P4, P5, P6, P8, P9 ") and desk.shows("│ P1, P2, P3, P7, P10 ")

  desk.press(down.repeat(2))
  expect desk.shows("After step 3") and desk.shows("Valves opened (1)")
  expect desk.shows("Streets without supply: none") and desk.shows("Pipes isolated: none")
}

test "open pipes are listed at the caret and at the end, and everything fits 80 by 24" {
  var desk = Desk(example_steps, (80, 24))
  desk.press(down.repeat(5))
  expect desk.shows("After step 5") and desk.shows("Pipes open: none")
  expect desk.shows("Pipes left open (1)") and desk.shows("│ P5 ")

  desk.press(down)
  expect desk.shows("After step 6") and desk.shows("Pipes open (1)")
  expect desk.shows("Pipes left open (1)") and desk.frame.text().count("│ P5 ") == 2
  expect desk.shows("V3 shut, V4 shut, V6 shut, V10 open") and not desk.shows("…F2")
  lists_in_full = summary.full_text(desk.app.document)
  expect lists_in_full.contains("  Pipes open (1)\n    P5\n")
    and lists_in_full.ends_with("  Pipes left open (1)\n    P5\n")

  desk.press(reopen)
  expect desk.shows("Pipes left open: none") and not desk.shows("flag in")
}

test "a list that doesn't fit says so, and F2 shows all of it" {
  var desk = Desk("Shut V1", (80, 12))
  expect desk.shows("Streets without supply (6)")
    and desk.shows("(6) …F2")
    and not desk.shows("Orchard")
  desk.press(lists + "x" + down.repeat(5))
  expect desk.shows("Orchard Way")
  desk.press(escape)
  expect desk.shows("1. Shut V1") and desk.app.document.text == "Shut V1"
}

test "names are suggested with their places, and Tab takes one" {
  var desk = Desk()
  desk.press("Shut v")
  expect desk.shows("V2  High Street, outside the bank") and not desk.shows("V10  Orchard")
  desk.press(up)
  expect ui.highlighted_text(desk.frame).contains("V10  Orchard Way")
  desk.press("{down}{down}\t and (p1{down}\t)")
  expect desk.app.document.text == "Shut V2 and (P10)"
}

test "a name is never changed without being asked for" {
  var desk = Desk()
  desk.press(each("Shut V1\t\r", "Shut V1\r", "Shut V{down}1\r", "Shut V10\x1b[D\t\x1b[3~\r"))
  expect desk.app.document.text == "Shut V1\n"
}

test "Tab lists the valves between words, and Esc puts them away" {
  var desk = Desk()
  desk.press("Shut ")
  expect not desk.shows("Reservoir Road")
  desk.press("\t")
  expect desk.shows("V1  Reservoir Road")
  desk.press(escape)
  expect not desk.shows("Reservoir Road") and desk.app.document.text == "Shut "
  desk.press("V9\t")
  expect desk.shows("no name to complete") and desk.app.document.text == "Shut V9"
}

test "Ctrl-R drafts the reopening at the end, and only once" {
  var desk = Desk("Shut V2 and V3\nCut P3")
  desk.press(reopen)
  expect desk.shows("3. Close up P3.")
  expect desk.shows("4. Open V3 slowly.") and desk.shows("5. Open V2 slowly.")
  expect desk.shows("Left out of normal position: none")
  desk.press(reopen)
  expect desk.shows("nothing to reopen")
  desk.press(undo)
  expect desk.app.document.text == "Shut V2 and V3\nCut P3"
}

test "the lists at the end follow a draft that's undone and redone" {
  text = "Shut V3 and V4.\nCut P5."
  drafted = "{text}\n\n# Reopening\nClose up P5.\nOpen V4 slowly.\nOpen V3 slowly."
  var desk = Desk(text)
  desk.press(reopen)
  expect desk.app.document.text == drafted and desk.shows("(unsaved)")

  desk.press(undo)
  expect desk.app.document.text == text and not desk.shows("(unsaved)")
  expect desk.shows("V3 shut, V4 shut") and desk.shows("Pipes left open (1)")

  desk.press(redo)
  expect desk.app.document.text == drafted
  expect desk.shows("Left out of normal position: none") and desk.shows("Pipes left open: none")
}

test "Ctrl-R closes up a pipe even if no valve is left out" {
  var desk = Desk("Cut P3.")
  desk.press(reopen + reopen)
  expect desk.app.document.text == "Cut P3.\n\n# Reopening\nClose up P3."
  expect desk.shows("!  1. Cut P3.") and desk.shows("│   2. Close up P3.")
  expect desk.shows("1 flag in") and desk.shows("nothing to reopen")
}

test "F1 opens and closes the help" {
  var desk = Desk()
  desk.press("\x1bOP")
  expect desk.shows("Writing steps") and desk.shows("Only a plain command operates a valve.")
  desk.press(down.repeat(20))
  expect desk.shows("At 09:00, shut V3.") and desk.shows("Shut V3 at 9:05.")
  expect desk.shows("# Next day")
  desk.press("\x1bOPWait")
  expect desk.shows("1. Wait")
}

test "any text and any keys can be drawn at any size" (
  text: Text,
  events: List<Event>,
  columns: u8,
  rows: u8,
) {
  var desk = Desk(text, (columns, rows % 40))
  for event in events.first_items(20) {
    desk.session.send_event(event)
    desk.press("")
  }

  expect desk.app.document.procedure.lines.size == desk.app.document.text.count("\n") + 1
}

test "times are shown as they're typed, and the draft has none" {
  var desk = Desk()
  desk.press("At 09:00, shut V3.\rAT 9:10, shut V4.{up}")
  expect desk.shows("│   1. At 09:00, shut V3.") and desk.shows("│   2. AT 9:10, shut V4.")
  expect desk.shows("After step 1") and desk.shows("Valves shut (1)") and desk.shows("│ V3  ")

  desk = Desk()
  desk.press("At 09:00, shut V3.\rAt 09:10, shut V4.{up}{reopen}")
  expect desk.app.document.text.ends_with("V4.\n\n# Reopening\nOpen V4 slowly.\nOpen V3 slowly.")
  expect desk.shows("Left out of normal position: none")
    and not desk.shows("flag in")
    and desk.app.document.procedure.flags == []
}

test "a time isn't split where its step wraps, and the words after it keep their places" {
  step = "Wait{" a".repeat(each(0..40))}, then at 09:00 – shut V3"
  desk = Desk(step, (80, 24))
  sheet = checklist.write(example, desk.app.document.procedure.value, "job")
  expect desk.shows("09:00") and sheet.contains("09:00")
  expect desk.app.document.procedure.lines[0].words.last()?.start == step.size - 2
}
