import ../answers { flagged_steps }

test "a colon or a dash doesn't hide work on a pipe, or a command that names no valve" {
  mark = each(": ", " - ", " – ", " — ")
  expect reading("Flush P3{mark}grind the collar off") == "open up P3"
  expect reading("Do not open V10{mark}grind through P3") == "open up P3"
  expect reading("Flush P3{mark}shut it") == "which valve?"
  expect reading("Never open V10{mark}close the sluice") == "which valve?"
  expect reading("Close the road{mark}shut the sluice") == "which valve?"
  expect reading("Locate V4{mark}turn off") == "V4?, which valve?"
}

test "a second instruction isn't hidden in brackets, after a list of names or in a purpose" {
  step = each(
    "Flush P3 (grind the collar off).",
    "Don't shut V3, V4 must be closed.",
    "Flush P2, P3 needs grinding through.",
    "Locate V3, V10 to be wound back.",
    "Shut V2 to isolate P3: grind the collar off.",
  )
  expect (step, flagged_steps(step)) == (step, [1])
}

test "what's harmless is still so after a colon or a dash" {
  mark = each(": ", " - ")
  step = each("Flush P3{mark}10 minutes", "Flush{mark}P3", "Locate P3{mark}mark it")
  expect reading(step) == ""
  expect reading("Shut V1{mark}slowly{mark}on P2") == "shut V1"
}

test "brackets and lists needn't hold an instruction" {
  expect reading(
    each(
      "Flush P3 (10 minutes)",
      "Flush the main (P3) until it runs clear",
      "Locate V3 (outside the bank)",
      "Do not open V3, V4 or V10",
      "Do not open V10 until V3 and V4 are shut",
    )
  ) == ""
  expect reading("Check: V3 is shut, V4 is shut") == "V3 is shut, V4 is shut"
}
