// These tests run the real main on a simulated machine.
import extra/tui
import server/scenarios { CommandResult, HostProcess, becomes_true, run_command, start_command }
import ./samples { town_list }

fn with_town(scene: fn()) {
  scenarios.run(
    main,
    autostart: false,
    files: [("town.csv", town_list), ("bad.csv", "kind\n")],
    scene,
  )
}

fn screen(editor: HostProcess) -> Text {
  var pane = tui.Pane.new(80, 24, 0)
  _ = pane.push(editor.terminal_output().bytes)
  pane.frame(0).text()
}

// Types the keys, and waits for the screen to show the text.
fn press(editor: HostProcess, keys: Str, expected: Str) {
  editor.type_text(keys)
  expect becomes_true(1s, () => screen(editor).contains(expected))
}

test "it checks what is typed, and Ctrl-Q quits" with scenarios {
  with_town(() => {
    editor = start_command("town.csv", has_terminal: true)
    press(editor, "Cut P3", "P3 is still live")
    editor.type_text("\x11")
    expect editor.wait_for_exit(1s) == 0
  })
}

test "it says why it can't start" with scenarios {
  with_town(() => {
    expect run_command("bad.csv") == CommandResult {
      exit_code: 2,
      stderr: "valves: can't use the network: line 1: there's no column called name\n",
    }

    expect run_command("missing.csv").stderr.contains("can't read the network")
    expect run_command("town.csv").stderr.contains("can't use the terminal")
  })
}
