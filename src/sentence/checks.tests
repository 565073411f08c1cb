import ../answers { checklist_of, flags_of, not_operated, notes_of }

test "a check operates nothing" {
  expect reading(each("Check that V1 is shut", "Leave V1 closed")) == "V1 is shut"
  expect reading("Make sure V1 and V2 are open") == "V1 is open, V2 is open"
  expect reading(each("Do not open V10", "Never shut V1 and V2", "Locate V1 and mark it")) == ""
}

test "a check that's negated, or of a valve that's partly shut, is flagged, true or false" {
  step = each(
    "Make sure V10 is not shut.",
    "Make sure V10 isn't shut.",
    "Make sure V10 isn’t shut.",
    "Make sure V10 is no longer shut.",
    "Make sure V10 isn't off.",
    "Check V10 hasn't been shut.",
    "Check V10 isn't open.",
    "Leave V10 half shut.",
    "Make sure V10 is only partly closed.",
  )
  expect (step, flags_of(step)) == (step, ["1: {not_operated("V10")}"])
  expect flags_of(each("Check V3 and V4 aren't open.", "Check V3 is open while V4 isn't."))
    == ["1: {not_operated("V3")}", "1: {not_operated("V4")}"]
}

test "a negated check is flagged even if it has no position" {
  expect notes_of("Check V10 isn't leaking.") == ["!! {not_operated("V10")} - Stays shut: V10"]
}

test "\"not\" counts anywhere in a check of a position, and in no other check" {
  expect reading("Leave V10 shut so that the zones do not mix") == "V10?"
  expect reading("Check V10 does not leak") == ""
}

test "such words do no harm where they aren't about a checked position" {
  step = each(
    "Don't open V10.",
    "Check V10 is still shut.",
    "Check V3 is half open.",
    "Check V10 is shut with no leaks.",
    "Check V10 in Third Avenue is shut.",
    "Check the pressure at V3 doesn't drop.",
    "Leave V10 shut so that the zones can't mix.",
    "Leave V10 shut to ensure the zones cannot mix.",
    "Keep V10 shut until the tank is nearly full.",
    "Leave V10 shut for half an hour.",
    "Check V10 is shut as part of the handover.",
    "Tag V10 \"Don't operate\".",
    "Shut V3. The key isn't in the van.",
  )
  expect (step, flags_of(step)) == (step, [])
}

test "a check of pipes is read in each of its wordings, and opens nothing up" {
  check = each("Check", "confirm", "ENSURE", "Verify", "Make sure") + each(" ", " that ")
  state = each("isolated", "dry")
  expect reading("{check}P5 is {state}.") == "P5 is dry"
  expect reading("{check}the pipes P4, P5 and P6 are {state}") == "P4 is dry, P5 is dry, P6 is dry"
}

test "a check of pipes is found among other words" {
  (step, expected) = each(
    ("Shut V4, then check the P5 main is now fully isolated", "shut V4, P5 is dry"),
    ("Shut V4 to ensure P5 is isolated", "shut V4, P5 is dry"),
    ("Tell the fitter to check P5 is dry", "P5 is dry"),
    ("Check P4 is dry and P5 is isolated", "P4 is dry, P5 is dry"),
    ("Check that V3 is shut and P5 is dry", "V3 is shut, P5 is dry"),
    ("Check P5 is dry near P7", "P5 is dry"),
    ("Check P99 and P5 are dry", "unknown P99, P5 is dry"),
    ("Check P5 is dry, then cut it", "P5 is dry, open up P5"),
    ("Check P5 is dry before cutting", "open up P5"),
  )
  expect (step, reading(step)) == (step, expected)
}

test "other words about a pipe aren't a check" {
  expect reading(
    each(
      "Check P5",
      "Check whether P5 is dry",
      "Check P5 is not isolated",
      "Check P5 is full",
      "Check the trench between P4 and P5 is dry",
      "Note that P5 is dry",
    )
  ) == ""
}

test "\"and dry\" is taken for work on the pipe that's checked" {
  text = "Shut V3 and V4.\nConfirm P5 is isolated and dry."
  expect flags_of(text) == [] and checklist_of(text).contains("Left open at the end: P5.")
}
