import ../answers { flagged_steps, notes_of }

test "a harmless verb covers a name that's described, or that a word such as \"at\" leads to" {
  expect reading(
    each(
      "Check the pressure at V3",
      "Do not open boundary valve V10",
      "Locate both boundary valves V1 and V10",
      "Never open V10 nor V4",
      "Flush through the new main P3",
      "Flush the hydrant and P3",
      "Excavate around P3",
      "Dig a trial hole above P3",
      "Warn residents served by P3",
      "Tag V10 \"Do not operate\"",
      "Warn residents before the repair to P3",
    )
  ) == ""
  expect reading("Open V10 to feed Orchard Way through P10") == "open V10"
}

test "a check doesn't cover for a valve that another verb turns" {
  step = each(
    "Make sure to turn on V3.",
    "Check the flow by cracking V3.",
    "Check V4 is shut before winding V3 back.",
    "Do not open V4 but crack V3.",
    "Check pressure Close V5.",
    "Check the pressure Close valve V5.",
  )
  expect (step, flagged_steps("Shut V3 and V4.\n{step}\nCut P5.")) == (step, [2])
}

test "a harmless verb doesn't cover for a pipe that another verb opens up" {
  step = each(
    "Check V2 is open before opening up P3.",
    "Check V2 or open up P3.",
    "Leave V10 shut while you grind through P3.",
    "Do not open V10 when you open up P3.",
    "Tell the fitter to carefully grind through P3.",
    "TELL THE FITTER TO GRIND THROUGH P3.",
  )
  expect (step, flagged_steps(step)) == (step, [1])
}

test "a prohibition doesn't cover for a command later in its clause" {
  expect reading(
    each(
      "Never open V10: shut boundary valve V4",
      "Do not open V10 - be sure to shut V4",
      "Do not open or shut V10 (close 6in valve V4)",
    )
  ) == "V4?"
  expect reading(
    each(
      "Do not open V10 until V4 is shut",
      "Do not shut V3 while V4 is open and V5 is shut",
      "Never open V10 or the shut valve V4",
    )
  ) == ""
}

test "\"not fully\" doesn't forbid an opening" {
  step = "Do not fully open V10."
  expect reading(step) == "V10! not" and notes_of(step)[0].ends_with("- Stays shut: V10")
}

test "a test main or a test valve doesn't hide the verb before it" {
  kind = each("test", "the test", "pressure test", "the new pressure test", "pressure-test")
  expect reading("Leave V10 shut while you grind through {kind} main P3")
    == "V10 is shut, open up P3"
  expect reading("Check the flow by cracking {kind} valve V3") == "V3?"
}
