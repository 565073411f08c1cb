// valves NETWORK
//
// An editor for the instructions that shut down a water main.
import cli
import io
import screen_io { ScreenIo }
import terminal
import extra/term_ui as ui
import ./app { App }
import ./document { Document }
import ./network { Network }
import ./network_file
import ./view

// Edits the steps of a water main shutdown, and follows them through the network.
data Options {
  network: cli.File,  // the CSV list of pipes, valves and sources
}

Options is cli.Cli { network as "NETWORK" }

// How long the program has to finish after a signal such as SIGTERM.
const time_to_stop = 5s

type Failure { message: LogLine }

fn load_network(path: Path) -> Network {
  text = io.read_text(path) catch e { fail Failure { message: "can't read the network: {e}" } }
  network_file.parse(text) catch e { fail Failure { message: "can't use the network: {e}" } }
}

// Takes over the terminal, runs the view until it ends, and then puts the terminal back.
fn run_on_screen(edit app: App) -> ui.Ending {
  (ending, received) = terminal.full_screen(time_to_stop, screen => with ScreenIo = screen.io() {
    ui.run(
      edit app,
      ui.Options { uses_mouse: false },
      (edit draft, edit provider) => with ui.View = edit provider { view.show(edit draft) },
    )
  }) catch e {
    fail Failure { message: "can't use the terminal: {e}" }
  }

  // If a signal stopped the program, it exits by that signal once main has returned.
  if received is some(signal) { Signals.exit_with_signal(signal) }
  ending
}

fn run(options: Options) -> u8 {
  var app = App { document: Document.new(load_network(options.network.path()), "") }
  match run_on_screen(edit app) {
    :quit => 0
    :interrupted => 130  // as a shell reports Ctrl-C
  }
}

fn main() -> u8 {
  options = cli.read<Options>("valves") catch e { return cli.report(e) }
  run(options) catch failure { io.report(2, "valves: {failure.message}") }
}
