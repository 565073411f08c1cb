import server/scenarios
import ../answers { affected, flagged_steps, flags_of, left_out_of }
import ../main { print_steps, with_town }
import ../network_file
import ../procedure { follow }
import ../reopening
import ../samples { example }

test "a plain command operates its valves" {
  expect reading(
    each(
      "Shut V1.",
      "close valve v1",
      "Slowly shut off the valve V1 at Reservoir Road at High Street. (12 turns)",
      "Go to Weir Close and shut V1",
      "Close V1 in Weir Close",
      "Close V1 in weir Close",
      "Shut V1 on P2 to isolate P3",
      "Shut V1 and tag it",
    )
  ) == "shut V1"
  expect reading(each("Shut V1, V2, and V3", "Shut V1 & V2, then V3", "Shut V1. Shut V2; shut V3"))
    == "shut V1, shut V2, shut V3"
  expect reading(each("Reopen V1", "Open V1 a quarter turn", "Open V1 to recharge P3")) == "open V1"
  expect reading("Open V10, shut V6 and then cut P4") == "open V10, shut V6, open up P4"
}

test "plain commands aren't flagged" {
  (text, left_out) = each(
    (
      "Shut V3 slowly at High Street.\n"
        + "Close valve V4 in Mill Lane to isolate P5, and tag V4.\nCut P5.",
      "V3 V4",
    ),
    ("Warn residents, then shut V3 and V4. Expect 12 turns.\nCut P5.", "V3 V4"),
    (
      "Shut V3 and V4, then cut P5.\nClose up P5.\n"
        + "When the repair is complete, open V3 a quarter turn to refill P5.\n"
        + "Open V3 fully, then open V4 slowly.",
      "",
    ),
    ("Shut V2 at High Street, outside the bank.\nShut V3, open V10.", "V2 V3 V10"),
  )
  expect flags_of(text) == [] and left_out_of(text).join(" ") == left_out
}

test "an opening may say how far, and nothing else" {
  amount = each("halfway", "part way", "half a turn", "a quarter of a turn", "by two turns")
  expect reading("Open V1 {amount}") == "open V1"
  expect reading("Open V1 {amount} tomorrow") == "V1! tomorrow"
  expect reading("Open V1 0 turns") == "V1! 0" and reading("Open V1 by 9") == "V1! by"
  expect reading("Open V1 by 9, slightly") == "V1! by"
}

test "a plain command keeps a doubt about the words after its comma" {
  expect reading("Open V2 at High Street, outside the bank a quarter turn")
    == "open V2, which valve?"
}

test "a street or a place is read as the network gives it, marks and all" {
  network = network_file.parse("""
    kind,name,from,to,normal,street
    source,Tower,A,,,
    valve,V1,A,B,open,Corner of Mill St. and Elm Row (north)
    pipe,P1,B,C,,St. John's Road
    valve,V2,C,D,open,
    pipe,P2,D,E,,Mill St.
    """)
  place = each("St. John's Road", "Mill St.", "corner of Mill St. and Elm Row (north)")
  expect reading("Shut V1 at {place}, then shut V2", network) == "shut V1, shut V2"
  expect reading("Shut V1 at {place} tomorrow", network) == "V1! tomorrow"
  expect reading("Later on, shut V1 at {place} and shut V2", network) == "V1! Later, V2! Later"
  expect reading("Shut V1 in Mill St. Expect 12 turns.", network) == "shut V1"
  expect reading("Shut V1 at {place} at 09:00, then shut V2", network) == "shut V1, shut V2"
  expect reading("Shut V1 at {place} slowly at 09:00", network) == "shut V1"
  expect reading("Shut V1 at {place} at 09:00 tomorrow", network) == "V1! tomorrow"
  expect reading("Shut V2 at dawn", network) == "V2! at"
}

test "even a harmless remark is in the way" {
  expect reading("Slowly shut off the valve V1 outside the bank (12 turns)") == "V1! outside"
  expect reading("Close V1 in Weir Close, near V2") == "V1! near"
  expect reading("Shut V1 before 9am and tag it") == "V1! before"
  expect reading("Shut V1 (12 turns)") == "V1! 12"
}

test "a remark can't hide in a list of names" {
  expect reading("Close the V3 main and V4") == "V3! main, V4! main"
  expect reading("Shut V3 and crack V4") == "V3! crack, V4! crack"
  expect reading("Shut V4, no") == "V4! no, unknown no"
  expect reading("Shut V4 on P5 and P7 in an emergency") == "V4! in"
  expect reading("Shut V4 to feed the school, P5 permitting") == "V4! P5"
  expect reading("Warn residents, P5 permitting, shut V4") == "V4! P5"
  expect reading("Locate V5 and V6, then only then, open V2") == "unknown only, V2! only"
}

test "each command in a sentence is judged for itself" {
  expect reading("Shut V3 by hand, then shut V4") == "V3! by, shut V4"
  expect reading("Shut V3, in an emergency, shut V4") == "V3! in, V4! in"
  expect reading("Once it's safe, open V3 and shut V10") == "open V3, V10! Once"
  expect reading("Shut V2 at High Street, outside the bank, then shut V3") == "shut V2, shut V3"
  expect reading("Shut V4, replacing the cover") == "V4! replacing"
}

test "a command that may not be carried out doesn't count" {
  expect reading("If needed, shut V1") == "V1! If"
  expect reading("Shut V1 in Mill St. unless it rains") == "V1! in"
  expect reading("Shut V1 or V2") == "V1! or, V2?"
  expect reading("Shut V1 but not V2") == "V1! but, V2?"
  expect reading("Shut V1 halfway") == "V1! halfway"
  expect reading("Shut V1?") == "V1! ?"
  expect reading("Do not shut V1 and open V2") == "V2! not"
  expect reading("Shut V2, after cutting P3") == "V2! after, open up P3"
}

test "closing a valve's cover leaves the pipe live, and the flag says what's in the way" {
  expect flags_of("Shut V3.\nClose the V4 cover.\nCut P5.") == [
    "2: V4 doesn't count as operated, because the step says \"cover\". "
      + "Put a remark in a sentence of its own.",
    "3: P5 is still live, fed through V4, V5, V1 from Hilltop Reservoir.",
  ]
}

test "opening a valve's chamber leaves the valve shut" {
  text = "Shut V3 and V4.\nCut P5.\nOpen V3.\nOpen the V4 chamber."
  expect flagged_steps(text) == [3, 4] and left_out_of(text) == ["V4"]
  expect reopening.draft(example, follow(example, text)) == ["Close up P5.", "Open V4 slowly."]
}

test "a shutting that isn't plain isolates nothing" {
  step = each(
    "Close the V4 cover.",
    "In an emergency, shut V4.",
    "Shut V4 in an emergency.",
    "Shut V4, in an emergency.",
    "Shut V4 after the repair.",
    "Close V4 by 3 turns.",
    "Shut V4 to 50%.",
    "Shut the V4 bypass.",
    "Shut V4 - no",
  )
  text = "Shut V3.\n{step}\nCut P5."
  expect flagged_steps(text) == [2, 3] and affected(text) == [] and left_out_of(text) == ["V3"]
}

test "an opening that isn't plain feeds no street" {
  text = "In an emergency, open V10.\nShut V6."
  expect flagged_steps(text) == [1] and left_out_of(text) == ["V6"]
  expect affected(text) == [("School Street", 1, none), ("Orchard Way", 1, none)]
}

test "--print fails if a cut relies on a valve that wasn't plainly shut" with scenarios {
  with_town(() => {
    printed = print_steps("Shut V3.\nClose the V4 cover.\nCut P5.")
    expect printed.exit_code == 1 and printed.stdout.contains("Flagged steps: 2, 3.")
  })
}
