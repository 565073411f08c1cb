import server/scenarios
import ../answers { flagged_steps, flags_after_isolating, flags_of }
import ../main { print_steps, with_town }
import ../network_file

test "work on a pipe that isn't named is a doubt" {
  expect reading(
    each(
      "Cut into the main",
      "Open up the pipe in Mill Lane",
      "Grind through the main",
      "Start cutting",
    )
  ) == "which pipe?"
  expect reading("Cut P33") == "unknown P33"
}

test "a harmless verb doesn't cover for the rest of its step" {
  expect reading(
    each(
      "Flush P3, then grind the collar off",
      "Expose P3 and take out the split length",
      "Wait for the fitter to grind through P3",
      "Check P3 by making a cut",
      "Isolate P3 and start the repair",
      "Expose P3 and take the stop off",
    )
  ) == "open up P3"
  expect reading("Carry out the repair") == "which pipe?"
  expect reading(each("Locate V10 and wind it anticlockwise", "Repeat step 3")) == "which valve?"
  expect reading(each("Go to Mill Lane and locate P3.", "Check the repair on P3")) == ""
  expect reading("After the repair, open V1 to feed P3") == "open V1"
}

test "work is flagged when the words for it don't name the pipe" {
  step = each(
    "Expose P3 and cut it back to P5.",
    "Expose P3 and grind the collar off next to P5.",
    "Expose P3, then grind out a sample.",
    "Expose P3. When ready grind it through.",
    "Expose P3 to carefully split it.",
    "EXPOSE P3 TO SPLIT IT.",
    "Excavate to open up the main.",
    "Go to High Street to replace the main.",
  )
  expect (step, flagged_steps("Shut V3 and V4.\n{step}")) == (step, [2])
}

test "one pipe's name doesn't cover for the main in a street" {
  step = each(
    "Cut the High Street main.",
    "Cut the High Street main, then flush P5.",
    "Cut P5, then cut the main in Church Road.",
    "Flush P5: cut the high street main.",
    "Cut the High Street main (flush P5 first).",
    "Cut the main (High Street) - flush P5.",
    "Cut the High Street main, then P5 can be flushed.",
    "Cut the High Street main and P5.",
    "Cut High Street's main, then flush P5.",
    "In High Street, cut the main, then flush P5.",
    "Flush P5, then cut the main, in High Street.",
  )
  expect (step, flags_after_isolating(step))
    == (step, ["2: Name the pipe, so that it can be checked."])
}

test "--print fails if a step cuts a street's main, and only names another pipe" with scenarios {
  with_town(() => {
    step =
      each("Cut the High Street main, then flush P5.", "Cut P5, then cut the main in Church Road.")
    printed = print_steps("Shut V3 and V4.\n{step}")
    expect printed.exit_code == 1
      and printed.stdout.contains("!! Name the pipe, so that it can be checked.")
  })
}

test "a step that's flagged for a street's main still opens up the pipes that it names" {
  expect flags_of("Expose P3 and cut the High Street main.") == [
    "1: Name the pipe, so that it can be checked.",
    "1: P3 is still live, fed through V2, V1 from Hilltop Reservoir.",
  ]
}

test "an instruction that names no street, or names its own pipe, needs no other name" {
  step = each(
    "Expose P5 and cut the main.",
    "Expose P5 in Mill Lane, cut the main.",
    "In Mill Lane, expose P5 and cut the main.",
    "Expose P5 and cut the main, then warn residents of Mill Lane.",
    "Cut P5 in Mill Lane.",
    "Cut the Mill Lane main (P5).",
    "Cut the Mill Lane main (pipe P5).",
    "Cut the main in Mill Lane, P5.",
    "Cut the Mill Lane main between V3 and V4 at P5.",
    "Flush the High Street main, then cut P5.",
  )
  expect (step, flags_after_isolating(step)) == (step, [])
}

test "a street's main in a valve's place isn't work" {
  network = network_file.parse("""
    kind,name,from,to,normal,street
    source,Tower,A,,,
    valve,V1,A,B,open,The bank (High Street main)
    pipe,P1,B,C,,High Street
    """)
  expect reading("Shut V1 at the bank (High Street main) on P1", network) == "shut V1"
  expect reading("Shut V1 at the bank (High Street main), then flush P1", network) == "shut V1"
}
