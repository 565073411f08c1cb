import ../answers {
  flagged_steps, flags_after_isolating, flags_of, name_the_valve, notes_of, p5_is_cut,
}

test "a command that doesn't count is flagged, whatever else its clause names" {
  expect reading(each("Shut the valve near V4", "Open the bypass beside V4")) == "which valve?"
  expect reading("Open up a section of P3 between V2 and V3") == "open up P3"
  expect reading("Open up the main between V2 and V3") == "which pipe?"
  expect reading("Do not open V10 - shut V4") == "V4! not"
  expect reading(each("In an emergency shut V4", "In an emergency, quickly shut V4")) == "V4! In"
  expect reading("Check pressure: Close V4") == "V4?"
}

test "an opening has to name its valve, even beside a dry pipe" {
  step = each(
    "Reopen them to flush P5.",
    "Locate V10 and open it slowly to flush P5.",
    "Open both slowly to refill P5.",
    "Open the boundary sluice to flush P5.",
    "Locate V4 on P5 and wind it back.",
    "Open VIO to flush P5.",
    "Locate V4, off P5, and wind it.",
    "Open V2 to flush the main and the Mill Lane sluice.",
    "Open the P5 sluice.",
    "Open the Mill Lane sluice off P5.",
    "Open the main sluice to flush P5.",
    "Flush P5, locate V10 and wind it back.",
  )
  expect (step, flags_of("{p5_is_cut}\n{step}")) == (step, ["3: {name_the_valve}"])
}

test "a valve or a pipe that's listed without its proper name is flagged" {
  step = each(
    "Open V2 and V 3.",
    "Open V2 and the Mill Lane sluice.",
    "Cut P5 and the High Street main.",
    "Grind through P 3.",
  )
  expect (step, flagged_steps("Shut V3 and V4.\n{step}\nCut P5.")) == (step, [2])
}

test "work on a pipe, or opening a hydrant or a road, needs no valve's name" {
  step = each(
    "Open up P5.",
    "Open up the main at P5.",
    "Open the Mill Lane main (P5).",
    "Open up the existing cast iron main P5.",
    "Open up the damaged section of P5.",
    "Open up 2 m of the old P5.",
    "Afterwards open up P5.",
    "Cut P5 open.",
    "Break open the joint on P5.",
    "P5 can now be opened up.",
    "When P5 is open, inspect the lining.",
    "Open the hydrant to drain P5.",
    "Drain P5 by opening the hydrant.",
    "Reopen Mill Lane above P5.",
  )
  expect (step, flags_after_isolating(step)) == (step, [])
}

test "\"it\" may be a pipe in a step that names a valve" {
  step = each(
    "Shut V3 and V4 to isolate P5, then cut it.",
    "Shut V3 and V4 to isolate P5, then drain it.",
    "Shut V3 and V4 on P5, then cut a length out of it.",
    "Shut V3 and V4, expose P5 and grind it through.",
    "Shut V3 and V4, then cut into P5 near V4 and lift it out.",
  )
  expect (step, flags_of(step)) == (step, [])
}

test "a pipe that's only a purpose or a place isn't what's worked on, though it's opened up" {
  (text, is_flagged) = each(
    ("Shut V3.\nShut V4, expose P5 and grind it.", false),
    ("Shut V3.\nShut V4 to isolate P5, then grind it.", true),
    ("Shut V3 and V4.\nOpen up the joint on P5.", true),
  )
  expect (text, flags_of(text)) == (text, if is_flagged { ["2: {name_the_valve}"] } else { [] })
  expect notes_of(text)[1].ends_with("- P5 isolated by: V3, V4, V10")
}
