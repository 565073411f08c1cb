// valves NETWORK STEPS
//
// An editor for the instructions that shut down a water main.
import cli
import io
import screen_io { ScreenIo }
import terminal
import extra/term_ui as ui
import ./app { App, Save }
import ./checklist
import ./document { Document }
import ./files
import ./network { Network }
import ./network_file
import ./procedure
import ./view

// Edits the steps of a water main shutdown, and follows them through the network.
data Options {
  network: cli.File,     // the CSV list of pipes, valves and sources
  steps: cli.File,       // the procedure, a text file that needn't exist yet
  checklist: cli.File?,  // where Ctrl-P saves the checklist, in place of checklist.txt
  print: Bool,           // print the checklist and exit, with 1 if a step is flagged
}

Options is cli.Cli {
  network as "NETWORK", steps as "STEPS", checklist as "--checklist FILE"
}

// How long the program has to finish after a signal such as SIGTERM.
const time_to_stop = 5s

// Each of these has a claim about when it may quit.
claim never uses ui.quit except [view.handle, save]

type Failure { message: LogLine }

fn load_network(path: Path) -> Network {
  text = io.read_text(path) catch e { fail Failure { message: "can't read the network: {e}" } }
  network_file.parse(text) catch e { fail Failure { message: "can't use the network: {e}" } }
}

fn save(edit app: App, path: Path, how: Save) {
  // The text counts as saved, and the program quits, only once that very text is in the file.
  claim app.document.text == old app.document.text
  claim app.saved_text == old app.saved_text
    or any files.save_steps(_, text, _) returned _ { text == app.saved_text }
  claim before ui.quit() {
    any files.save_steps(_, text, _) returned _ { text == old app.document.text }
  }

  expected: Text? = if how.overwrites { none } else { app.saved_text }
  files.save_steps(path, app.document.text, expected) catch e {
    match e {
      files.ChangedElsewhere(_) => app.question = :overwrite(how)
      io.Error(problem) => app.notice = "Not saved: {problem}"
    }

    return
  }

  (app.saved_text, app.notice) = (app.document.text, "Saved.")
  if how.then_quits { ui.quit() }
}

// Returns what to tell the planner.
fn save_checklist(path: Path, text: Str) -> Text {
  files.save_checklist(path, text) catch e {
    return match e {
      files.NotAChecklist(_) =>
        "Not saved: {path.display()} holds something other than a checklist."
      io.Error(problem) => "Not saved: {problem}"
    }
  }

  "Saved for printing as {path.display()}. Esc goes back."
}

// Takes over the terminal, runs the view until it ends, and then puts the terminal back.
fn run_on_screen(edit app: App, steps: Path, checklist_file: Path) -> ui.Ending {
  options = ui.Options { uses_mouse: false }
  (ending, received) = terminal.full_screen(time_to_stop, screen => with ScreenIo = screen.io() {
    ui.run(edit app, options, (edit draft, edit provider) => with ui.View = edit provider {
      view.show(edit draft)
      match draft.request.take() {
        some(:save(how)) => save(edit draft, steps, how)
        some(:save_checklist(text)) => draft.notice = save_checklist(checklist_file, text)
        none => {}
      }
    })
  })

  // If a signal stopped the program, it exits by that signal once main has returned.
  if received is some(signal) { Signals.exit_with_signal(signal) }
  ending
}

// She may not have meant to keep these changes, so they don't go in her own file.
fn rescue_unsaved(app: App) {
  claim if succeeds and app.document.text != app.saved_text {
    any files.rescue_steps(text) returned _ { text == app.document.text }
  }

  if not app.has_unsaved_changes() { return }
  name = files.rescue_steps(app.document.text) catch e {
    Console.print(app.document.text)
    fail Failure { message: "the unsaved steps are printed above, since they can't be kept: {e}" }
  }

  Log.line("valves: the unsaved steps are in {name}")
}

fn print_checklist(network: Network, steps: Path, file_name: Str) -> u8 {
  claim if succeeds {
    any procedure.follow(_, _) returned followed { (result == 0) == (followed.flags.size == 0) }
  }

  // An empty checklist for a mistyped name would look like a job with no risks.
  text = files.read_steps(steps) catch e { fail Failure { message: "can't read the steps: {e}" } }
  followed = procedure.follow(network, text)
  io.write_stdout(checklist.write(network, followed, file_name)) catch e {
    fail Failure { message: "can't print the checklist: {e}" }
  }

  if followed.flags.is_empty() { 0 } else { 1 }
}

fn run(options: Options) -> u8 {
  steps = options.steps.path()
  network = load_network(options.network.path())
  if options.print { return print_checklist(network, steps, options.steps.text()) }

  checklist_file: Path = if options.checklist is some(file) { file.path() } else { "checklist.txt" }
  text = files.load_steps(steps) catch e { fail Failure { message: "can't read the steps: {e}" } }
  var app = App.new(Document.new(network, text), options.steps.text())
  ending = run_on_screen(edit app, steps, checklist_file) catch e {
    rescue_unsaved(app)
    fail Failure { message: "can't use the terminal: {e}" }
  }

  if ending is :quit { return 0 }
  rescue_unsaved(app)
  130  // as a shell reports an interruption
}

fn main() -> u8 {
  options = cli.read<Options>("valves") catch e { return cli.report(e) }
  run(options) catch failure { io.report(2, "valves: {failure.message}") }
}
