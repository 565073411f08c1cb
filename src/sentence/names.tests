import ../answers {
  flags_after_isolating, flags_of, left_open_of, left_out_of, name_the_valve, not_operated,
  notes_of, p3_is_live, p5_is_live,
}

test "an unknown name is never operated, and its neighbors still are" {
  expect reading("Shut V11") == "unknown V11"
  expect reading("Shut V1, V99 and V2") == "shut V1, unknown V99, shut V2"
  expect reading("Shut V 1") == "unknown V"
  expect reading("Open V1 and the hydrant") == "open V1"
  expect reading("Shut V1-V4") == "unknown V1-V4"
  expect reading(
    each(
      "Shut the Mill Lane valve",
      "Shut it",
      "Open the bypass in Mill Lane",
      "OPEN THE BYPASS IN MILL LANE",
      "Open the Mill Lane sluice",
      "Shut off P3",
      "Turn off the water",
    )
  ) == "which valve?"
  expect reading("Open V1 and the Mill Lane valve") == "open V1, which valve?"
}

test "a valve that's named in some other way is a doubt" {
  expect reading(
    each(
      "V1 is to be shut",
      "Isolate V1",
      "Tell the crew to open V1",
      "Do not forget to open V1",
      "Flush P3 through V1",
      "Check V1 is not open",
      "Make sure V1 is on",
      "Replace V1",
    )
  ) == "V1?"
  expect reading("Shut V1 to V4") == "V1! to, V4?"
  expect reading("Shut V1, and V2 stays as it is") == "V1! stays, V2! stays"
  expect reading("Locate V1 and open it") == "which valve?"
}

test "a landmark, a prohibition or a street isn't taken for a command" {
  expect reading(
    each(
      "Close Mill Lane near V4",
      "Put a cone near V4 to mark it",
      "Open the hydrant between V3 and V4",
      "Do not open or shut V4",
      "Do not open V10 or shut V4",
      "Locate the Weir Close valve V4",
    )
  ) == ""
}

test "a pipe is opened up by any verb that isn't known to be harmless" {
  expect reading(
    each(
      "Cut P3",
      "Open up P3",
      "Open pipe p3",
      "Open up the main at P3",
      "Break into P3 between V2 and V3",
      "Grind through P3",
      "P3 can now be worked on",
      "Locate P3 and cut it",
      "Expose P3. Remove a section.",
      "Isolate P3 to open it up",
      "Expose P3 to remove a section",
      "Do not wait, cut P3",
      "If it's dry, drill P3",
    )
  ) == "open up P3"
  expect reading("Cut P3 and P4") == "open up P3, open up P4"
  expect reading("Shut V2 ready to cut P3") == "V2! ready, open up P3"
}

test "testing is read as flushing is" {
  (before, after) = each(
    ("", " P3."),
    ("First ", " pipe P3 and P4."),
    ("Shut V2 to ", " P3."),
    ("Shut V2, ", " P3, then open V2."),
    ("Expose P3 and ", " it."),
    ("Expose P3 and do a ", "."),
    ("Locate P3: ", " the main."),
    ("Leave V10 shut while you ", " P3."),
    ("", " P3, then grind the collar off."),
    ("", " V3."),
  )
  verb = each("Test", "pressure test", "PRESSURE  TEST", "pressure-test")
  expect reading(before + verb + after) == reading(before + "flush" + after)
}

test "\"pressure\" alone isn't a verb that the editor knows" {
  expect reading(each("Pressure P3", "Pressure wash P3", "Pressure: test P3")) == "open up P3"
}

test "after a cut, a pipe with no verb of its own doesn't borrow a harmless one" {
  step = each(
    "Cut P5 and inspect it, then do P3.",
    "Cut P5 and call control, then P3.",
    "Cut P5. Inspect it, then do P3.",
  )
  expect (step, flags_after_isolating(step)) == (step, ["2: {p3_is_live}"])
  expect left_open_of("Shut V3 and V4.\n{step}") == ["P5", "P3"]
}

test "after a command, a pipe with no verb of its own isn't part of the purpose" {
  step = "Shut V3 to isolate P4, then P5."
  expect flags_of(step) == ["1: {p5_is_live}"]
  expect left_out_of(step) == ["V3"] and left_open_of(step) == ["P5"]
  expect notes_of(step)[0].ends_with("- LIVE, do not open up: P4")
}

test "after a command, a valve with no verb of its own is flagged, and isn't operated" {
  (step, flag, moved) = each(
    ("Open V6 and tag it, then do V10.", not_operated("V10"), ""),
    ("Shut V3 and tag it, then V4.", not_operated("V4"), "V3"),
    ("Shut V3 and V4 and tag them, then do the P5 valve.", Text(name_the_valve), "V3 V4"),
  )
  expect (step, flags_of(step), left_out_of(step).join(" ")) == (step, ["1: {flag}"], moved)
}

test "a name still shares the verb of a command, of a plain list, or of a harmless step" {
  text = each(
    "Flush P3, then P5.",
    "Flush P3, then P5, then shut V3.",
    "Shut V3, then V4.",
    "Shut V6. Shut V3, then V4 to isolate P3.",
    "Shut V3 and tag it, then tag V4.",
    "Shut V3 and V4.\nCut P5, then inspect P3 and P7.",
    "Shut V3 and V4.\nCut P5 and inspect it, then do P4 near V3.",
  )
  expect (text, flags_of(text)) == (text, [])
}
