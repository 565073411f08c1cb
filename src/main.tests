// These tests run the real main on a simulated machine.
import extra/tui
import server/scenarios {
  CommandResult, HostProcess, becomes_true, run_command, start_command, read_file, write_file,
  set_disk_fault,
}
import ./samples { example_steps, town_list }

pub fn with_town(scene: fn()) {
  scenarios.run(
    main,
    autostart: false,
    files: [("town.csv", town_list), ("bad.csv", "kind\n")],
    scene,
  )
}

pub fn print_steps(steps: Str) -> CommandResult {
  write_file("steps.txt", steps)
  run_command("town.csv steps.txt --print")
}

// The names in the checklist's last section.
pub fn valves_left_out(printed: CommandResult) -> List<Text> {
  section =
    printed.stdout.cut_text("VALVES LEFT OUT OF NORMAL POSITION\n").1 else panic("it's missing")
  section.lines().filter_map(line => Text(try line.words().first())).filter(name => name != "None")
}

fn screen(editor: HostProcess) -> Text {
  var pane = tui.Pane.new(80, 24, 0)
  _ = pane.push(editor.terminal_output().bytes)
  pane.frame(0).text()
}

// Types the keys, and waits for the screen to show the text.
fn press(editor: HostProcess, keys: Str, expected: Str) {
  editor.type_text(keys)
  expect becomes_true(1s, () => screen(editor).contains(expected))
}

const save_key = "\x13"
const quit_key = "\x11"

fn open_editor() -> HostProcess {
  editor = start_command("town.csv steps.txt", has_terminal: true)
  press(editor, "", "steps.txt")
  editor
}

const readme: Str = embed "../README.md"

test "README.md's example runs as it's shown" with scenarios {
  files = [("example/network.csv", town_list.bytes), ("tmp/job.txt", example_steps.bytes)]
  scenarios.run(main, autostart: false, files: files, () => {
    editor = start_command("example/network.csv tmp/job.txt", has_terminal: true)
    press(editor, "", "V3 shut, V4 shut, V6 shut, V10 open")
    (down, to_end, left, backspace) = ("\x1b[B", "\x1b[F", "\x1b[D", "\x7f")
    press(editor, "{down.repeat(4)}{to_end}{left}{backspace.repeat(7)}", "4. Shut V3.")
    expect screen(editor).contains("P5 is still live, fed through V4, V5,")
    press(editor, " and V4\x12", "11. Shut V10.")
    press(editor, save_key, "Saved.")
    editor.type_text(quit_key)
    expect editor.wait_for_exit(1s) == 0

    command = "example/network.csv tmp/job.txt --print"
    printed = run_command(command)
    expect printed.exit_code == 0 and readme.contains("{command}\n{printed.stdout}```")
  })
}

test "steps are saved, and checked again when they're loaded" with scenarios {
  with_town(() => {
    editor = open_editor()
    press(editor, "Cut P3", "steps.txt (unsaved)")
    press(editor, save_key, "Saved.")
    editor.type_text(quit_key)
    expect editor.wait_for_exit(1s) == 0 and read_file("steps.txt") == "Cut P3"
    press(open_editor(), "", "P3 is still live")
  })
}

test "a file from another editor is read, and can be saved" with scenarios {
  with_town(() => {
    write_file("steps.txt", "\u{feff}Shut V2\r\nShut V3\rCut P3")
    editor = open_editor()
    press(editor, "", "   3. Cut P3")
    press(editor, save_key, "Saved.")
    expect read_file("steps.txt") == "Shut V2\nShut V3\nCut P3"
  })
}

test "quitting asks about unsaved changes" with scenarios {
  with_town(() => {
    editor = open_editor()
    press(editor, "Wait{each(quit_key, "\x03")}", "There are unsaved changes")
    press(editor, "d here", "1. Wait here")
    discards = each(false, true)
    editor.type_text(if discards { "{quit_key}\x04" } else { "{quit_key}{save_key}" })
    expect editor.wait_for_exit(1s) == 0 and read_file("unsaved-steps-1.txt") is none
    expect if discards {
      read_file("steps.txt") is none
    } else {
      read_file("steps.txt") == "Wait here"
    }
  })
}

test "a failed save doesn't quit" with scenarios {
  with_town(() => {
    editor = open_editor()
    set_disk_fault(:full)
    press(editor, "Wait{quit_key}{save_key}", "Not saved")
    set_disk_fault(:ok)
    press(editor, save_key, "Saved.")
    expect read_file("steps.txt") == "Wait"
  })
}

test "of two editors that save at once, one is asked before it overwrites the other"
    with scenarios {
  with_town(() => {
    editors = [open_editor(), open_editor()]
    for at, editor in editors { editor.type_text("Wait {at}{save_key}") }
    expect becomes_true(
      2s,
      () => editors.any(editor => screen(editor).contains("changed elsewhere")),
    )
    asked = if screen(editors[0]).contains("changed elsewhere") { 0 } else { 1 }
    press(editors[1 - asked], "", "Saved.")
    expect read_file("steps.txt") == "Wait {1 - asked}"
    press(editors[asked], "\x0f", "Saved.")
    expect read_file("steps.txt") == "Wait {asked}"
  })
}

test "after a signal, unsaved steps are kept in a file of their own" with scenarios {
  with_town(() => {
    write_file("unsaved-steps-1.txt", "older")
    editor = open_editor()
    press(editor, "Shut V2", "(unsaved)")
    editor.signal(each(:term, :hup))
    _ = editor.wait_for_exit(10s)
    expect read_file("unsaved-steps-2.txt") == "Shut V2" and read_file("steps.txt") is none
    expect read_file("unsaved-steps-1.txt") == "older"
  })
}

test "if unsaved steps can't be kept after a signal, they're printed" with scenarios {
  with_town(() => {
    editor = open_editor()
    press(editor, "Shut V2", "(unsaved)")
    set_disk_fault(:full)
    editor.signal(:term)
    _ = editor.wait_for_exit(10s)
    expect screen(editor).contains("Shut V2") and screen(editor).contains("are printed above")
  })
}

test "Ctrl-P shows the checklist, and saves what --print prints" with scenarios {
  with_town(() => {
    editor = open_editor()
    press(editor, "Shut V6\x10", "School Street: off at step 1")
    press(editor, "\x1b", "After step 1")
    press(editor, "\rCut P8\x10", "Saved for printing as checklist.txt")
    press(editor, save_key, "Saved.")
    printed = run_command("town.csv steps.txt --print")
    expect printed.exit_code == 0 and printed.stdout.contains("2. Cut P8")
    expect read_file("checklist.txt") == printed.stdout
  })
}

test "a checklist never replaces another kind of file" with scenarios {
  with_town(() => {
    editor = start_command("town.csv steps.txt --checklist town.csv", has_terminal: true)
    press(editor, "", "steps.txt")
    press(editor, "\x10", "Not saved")
    expect read_file("town.csv") == town_list
  })
}

test "--print fails if a step is flagged, or there's no such procedure" with scenarios {
  with_town(() => {
    expect run_command("town.csv steps.txt --print").exit_code == 2
    printed = print_steps("Cut P3")
    expect printed.exit_code == 1 and printed.stdout.contains("DO NOT ISSUE")
  })
}

test "--print fails if a valve lets water into a pipe that's still open" with scenarios {
  with_town(() => {
    printed = print_steps("Shut V3 and V4.\nCut P5.\nOpen V3.")
    expect printed.exit_code == 1
      and printed.stdout.contains("!! Opening V3 lets water into P5, open since step 2.\n")
      and printed.stdout.contains("!! Left open at the end: P5.\n")
  })
}

test "--print refuses a list in which a typing slip hides a route" with scenarios {
  with_town(() => {
    write_file("town.csv", town_list.replace("V4,J9,J11", "V4,J9,J1l"))
    expect print_steps("Shut V3.\nCut P5.") == CommandResult {
      exit_code: 2,
      stderr: "valves: can't use the network: line 13: "
        + "V4 is normally open, but no other pipe, valve or source meets it at J1l\n",
    }
  })
}

test "--print refuses a list with two columns of one name" with scenarios {
  with_town(() => {
    write_file("town.csv", town_list.replace("normal,street", "normal,street,street"))
    printed = print_steps("Shut V3.")
    expect printed.exit_code == 2
    expect printed.stderr.ends_with("line 1: two columns have the same name\n")
  })
}

test "a note that a pipe is live doesn't make --print fail" with scenarios {
  with_town(() => {
    printed = print_steps("Flush P3 by cracking the flange.")
    expect printed.exit_code == 0 and printed.stdout.contains("- LIVE, do not open up: P3\n")
  })
}

test "a shutdown that runs to a timetable is printed with its times" with scenarios {
  with_town(() => {
    printed = print_steps("""
      At 08:00, warn residents of Mill Lane and Weir Close.
      At 09:00, shut V3 and V4.
      At 09:20 confirm P5 is isolated.
      Cut P5 at 09:30.
      Close up P5 at 12:00.
      Open V3 and V4 slowly at 12:15.
      At 13:00, flush P5.
      """)
    expect printed.exit_code == 0 and not printed.stdout.contains("!!")
    for rows in [
      "Mill Lane: off at step 2, back at step 6\n",
      "1. At 08:00, warn residents of Mill Lane and Weir Close.\n",
      "2. At 09:00, shut V3 and V4.\n",
      "3. At 09:20 confirm P5 is isolated.\n",
      "4. Cut P5 at 09:30.\n          - P5 isolated by: V3, V4, V10\n",
      "5. Close up P5 at 12:00.\n",
      "6. Open V3 and V4 slowly at 12:15.\n",
      "7. At 13:00, flush P5.\n          - LIVE, do not open up: P5\n",
    ] {
      expect printed.stdout.contains(rows)
    }
  })
}

test "it says why it can't start" with scenarios {
  with_town(() => {
    expect run_command("bad.csv steps.txt") == CommandResult {
      exit_code: 2,
      stderr: "valves: can't use the network: line 1: there's no column called name\n",
    }

    expect run_command("missing.csv steps.txt").stderr.contains("can't read the network")
    expect run_command("town.csv steps.txt").stderr.contains("can't use the terminal")
    write_file("steps.txt", [0xff])
    expect run_command("town.csv steps.txt").stderr.contains("can't read the steps")
  })
}

test "a step may open one valve a little, and shut another at a later time" with scenarios {
  with_town(() => {
    printed = print_steps("Open V10 a quarter turn at 08:30. At 08:45, shut V6.")
    expect printed.exit_code == 0 and valves_left_out(printed) == ["V6", "V10"]
    expect printed.stdout.contains("AFFECTED STREETS\n  None\n")
  })
}
