import ../answers { flagged_steps, flags_of, left_open_of, left_out_of, notes_of, p5_is_cut }

test "a plain command closes up its pipes" {
  expect reading(
    each(
      "Close up P5.",
      "CLOSE UP THE MAIN P5",
      "Warn residents, then carefully close up pipe p5 in Mill Lane",
      "Close up P5 (in Mill Lane)",
      "Close up P5 to refill P6",
      "Close up P5 and pressure test it",
    )
  ) == "close up P5"
  expect reading("Close up P4 and P5") == "close up P4, close up P5"
  expect reading("Close up V6") == "shut V6"
  expect reading("Close up V6, P99 and P5") == "shut V6, unknown P99, close up P5"
}

test "a pipe stays open until a plain command closes it up" {
  (step, is_flagged, left_open) = each(
    ("Close up P5, then open V3.", false, ""),
    ("Open V3, then close up P5.", true, ""),
    ("Close up P5 if needed.", true, "P5"),
    ("Close up P5 tomorrow.", true, "P5"),
    ("Close P5.", true, "P5"),
    ("Do not close up P5.", false, "P5"),
    ("Do not fully close up P5.", false, "P5"),
    ("Close up P5 and tidy the site.", false, "P5"),
    ("Seal P5.", false, "P5"),
    ("Drill P4, close up P5, then drill P5.", false, "P4 P5"),
  )
  text = "{p5_is_cut}\n{step}"
  expect (step, flagged_steps(text)) == (step, if is_flagged { [3] } else { [] })
  expect (step, left_open_of(text).join(" ")) == (step, left_open)
  expect left_out_of("{p5_is_cut}\nClose up V6.") == ["V3", "V4", "V6"]
}

test "any other \"close up\" is a doubt, and closes nothing" {
  (step, expected) = each(
    ("Close up P5 if needed", "P5! if"),
    ("Close up P4 and P5 tomorrow", "P4! tomorrow, P5! tomorrow"),
    ("Close up P5. Or not.", "P5! Or, open up P5"),
    ("Close up P5 to flush P6 after lunch", "P5! after"),
    ("Close up P5 to keep P6 open", "P5! unclear"),
    ("When it's mended, close up P5", "P5! When"),
    ("Afterwards close up P5", "open up P5, P5! Afterwards"),
    ("Afterwards Close up P5", "open up P5, P5! unclear"),
    ("Do not forget to close up P5", "open up P5, P5! not"),
    ("Flush P6: close up P5", "open up P5, P5! Flush"),
    ("Close up P5 to drain P4", "open up P5, open up P4, P5! unclear"),
    ("Close up P5 (grind through P3)", "P5! grind, open up P5, open up P3"),
    ("Close up the P5 valve", "P5! unclear, which valve?"),
  )
  expect (step, reading(step)) == (step, expected)
}

test "a closing up that doesn't count says what's in the way" {
  expect flags_of("{p5_is_cut}\nClose up P5 tomorrow.") == [
    "3: P5 doesn't count as closed up, because the step says \"tomorrow\". "
      + "Write \"Close up P5\" as a step of its own.",
  ]
}

test "no other wording closes a pipe up" {
  expect reading(each("Close P5", "Shut up P5", "Close P5 up", "Close up the main", "Close it up"))
    == "which valve?"
  expect reading("Seal P5") == "open up P5"
  expect reading(each("Do not close up P5", "Never close up P5", "Don't open V3 or close up P5"))
    == ""
}

test "an item with no name isn't closed up in silence" {
  expect reading("Close up P5 and the Mill Lane sluice") == "close up P5, which valve?, open up P5"
  expect reading("Close up P5 and the Mill Lane main").contains("which pipe?")
}

test "a live pipe can be closed up, and gets a note there" {
  text = "Cut P3.\nClose up P3."
  expect flagged_steps(text) == [1] and left_open_of(text) == []
  expect notes_of(text)[1] == "- LIVE, do not open up: P3"
}
