// valves NETWORK STEPS
//
// An editor for the instructions that shut down a water main.
import cli
import io
import screen_io { ScreenIo }
import terminal
import extra/term_ui as ui
import ./app { App, Save }
import ./document { Document }
import ./files
import ./network { Network }
import ./network_file
import ./view

// Edits the steps of a water main shutdown, and follows them through the network.
data Options {
  network: cli.File,  // the CSV list of pipes, valves and sources
  steps: cli.File,    // the procedure, a text file that needn't exist yet
}

Options is cli.Cli { network as "NETWORK", steps as "STEPS" }

// How long the program has to finish after a signal such as SIGTERM.
const time_to_stop = 5s

type Failure { message: LogLine }

fn load_network(path: Path) -> Network {
  text = io.read_text(path) catch e { fail Failure { message: "can't read the network: {e}" } }
  network_file.parse(text) catch e { fail Failure { message: "can't use the network: {e}" } }
}

fn save(edit app: App, path: Path, how: Save) {
  expected: Text? = if how.overwrites { none } else { app.saved_text }
  files.save_steps(path, app.document.text, expected) catch e {
    match e {
      files.ChangedElsewhere(_) => app.question = :overwrite(how)
      io.Error(problem) => app.notice = "Not saved: {problem}"
    }

    return
  }

  (app.saved_text, app.notice) = (app.document.text, "Saved.")
  if how.then_quits { ui.quit() }
}

// Takes over the terminal, runs the view until it ends, and then puts the terminal back.
fn run_on_screen(edit app: App, steps: Path) -> ui.Ending {
  options = ui.Options { uses_mouse: false }
  (ending, received) = terminal.full_screen(time_to_stop, screen => with ScreenIo = screen.io() {
    ui.run(edit app, options, (edit draft, edit provider) => with ui.View = edit provider {
      view.show(edit draft)
      if draft.request.take() is some(:save(how)) { save(edit draft, steps, how) }
    })
  })

  // If a signal stopped the program, it exits by that signal once main has returned.
  if received is some(signal) { Signals.exit_with_signal(signal) }
  ending
}

// She may not have meant to keep these changes, so they don't go in her own file.
fn rescue_unsaved(app: App) {
  if not app.has_unsaved_changes() { return }
  name = files.rescue_steps(app.document.text) catch e {
    Console.print(app.document.text)
    fail Failure { message: "the unsaved steps are printed above, since they can't be kept: {e}" }
  }

  Log.line("valves: the unsaved steps are in {name}")
}

fn run(options: Options) -> u8 {
  steps = options.steps.path()
  network = load_network(options.network.path())
  text = files.load_steps(steps) catch e { fail Failure { message: "can't read the steps: {e}" } }
  var app = App.new(Document.new(network, text), options.steps.text())
  ending = run_on_screen(edit app, steps) catch e {
    rescue_unsaved(app)
    fail Failure { message: "can't use the terminal: {e}" }
  }

  if ending is :quit { return 0 }
  rescue_unsaved(app)
  130  // as a shell reports an interruption
}

fn main() -> u8 {
  options = cli.read<Options>("valves") catch e { return cli.report(e) }
  run(options) catch failure { io.report(2, "valves: {failure.message}") }
}
