import ./samples { example, pick }
import ./network_file

// "V1?" is a valve that's in doubt, and "V1! word" is one whose command isn't plain.
fn reading(step: Str, network: Network = example) -> Text {
  actions(network, untimed_words(network, step))
    .map(action => match action {
      :move(valve, position) => "{position.name} {network.valves[valve].name}"
      :open_up(pipe) => "open up {network.pipes[pipe].name}"
      :close_up(pipe) => "close up {network.pipes[pipe].name}"
      :confirm_dry(pipe) => "{network.pipes[pipe].name} is dry"
      :confirm(valve, position) => "{network.valves[valve].name} is {position.name}"
      :doubt(:unknown_name(name)) => "unknown {name}"
      :doubt(:not_operated(valve)) => "{network.valves[valve].name}?"
      :doubt(:hedged(valve, hedge)) => "{network.valves[valve].name}? {hedge}"
      :doubt(:not_plain(valve, word)) => "{network.valves[valve].name}! {word}"
      :doubt(:not_closed_up(pipe, word)) => "{network.pipes[pipe].name}! {word else "unclear"}"
      :doubt(:no_valve_named) => "which valve?"
      :doubt(:no_pipe_named) => "which pipe?"
    })
    .join(", ")
}

test "a plain command operates its valves" {
  expect reading(
    each(
      "Shut V1.",
      "close valve v1",
      "Slowly shut off the valve V1 at Reservoir Road at High Street. (12 turns)",
      "Go to Weir Close and shut V1",
      "Close V1 in Weir Close",
      "Close V1 in weir Close",
      "Shut V1 on P2 to isolate P3",
      "Shut V1 and tag it",
    )
  ) == "shut V1"
  expect reading(each("Shut V1, V2, and V3", "Shut V1 & V2, then V3", "Shut V1. Shut V2; shut V3"))
    == "shut V1, shut V2, shut V3"
  expect reading(each("Reopen V1", "Open V1 a quarter turn", "Open V1 to recharge P3")) == "open V1"
  expect reading("Open V10, shut V6 and then cut P4") == "open V10, shut V6, open up P4"
}

test "even a harmless remark is in the way" {
  expect reading("Slowly shut off the valve V1 outside the bank (12 turns)") == "V1! outside"
  expect reading("Close V1 in Weir Close, near V2") == "V1! near"
  expect reading("Shut V1 before 9am and tag it") == "V1! before"
  expect reading("Shut V1 (12 turns)") == "V1! 12"
}

test "a remark can't hide in a list of names" {
  expect reading("Close the V3 main and V4") == "V3! main, V4! main"
  expect reading("Shut V3 and crack V4") == "V3! crack, V4! crack"
  expect reading("Shut V4, no") == "V4! no, unknown no"
  expect reading("Shut V4 on P5 and P7 in an emergency") == "V4! in"
  expect reading("Shut V4 to feed the school, P5 permitting") == "V4! P5"
  expect reading("Warn residents, P5 permitting, shut V4") == "V4! P5"
  expect reading("Locate V5 and V6, then only then, open V2") == "unknown only, V2! only"
}

test "each command in a sentence is judged for itself" {
  expect reading("Shut V3 by hand, then shut V4") == "V3! by, shut V4"
  expect reading("Shut V3, in an emergency, shut V4") == "V3! in, V4! in"
  expect reading("Once it's safe, open V3 and shut V10") == "open V3, V10! Once"
  expect reading("Shut V2 at High Street, outside the bank, then shut V3") == "shut V2, shut V3"
  expect reading("Shut V4, replacing the cover") == "V4! replacing"
}

test "an opening may say how far, and nothing else" {
  amount = each("halfway", "part way", "half a turn", "a quarter of a turn", "by two turns")
  expect reading("Open V1 {amount}") == "open V1"
  expect reading("Open V1 {amount} tomorrow") == "V1! tomorrow"
  expect reading("Open V1 0 turns") == "V1! 0" and reading("Open V1 by 9") == "V1! by"
  expect reading("Open V1 by 9, slightly") == "V1! by"
}

test "a plain command keeps a doubt about the words after its comma" {
  expect reading("Open V2 at High Street, outside the bank a quarter turn")
    == "open V2, which valve?"
}

test "a street or a place is read as the network gives it, marks and all" {
  network = network_file.parse("""
    kind,name,from,to,normal,street
    source,Tower,A,,,
    valve,V1,A,B,open,Corner of Mill St. and Elm Row (north)
    pipe,P1,B,C,,St. John's Road
    valve,V2,C,D,open,
    pipe,P2,D,E,,Mill St.
    """)
  place = each("St. John's Road", "Mill St.", "corner of Mill St. and Elm Row (north)")
  expect reading("Shut V1 at {place}, then shut V2", network) == "shut V1, shut V2"
  expect reading("Shut V1 at {place} tomorrow", network) == "V1! tomorrow"
  expect reading("Later on, shut V1 at {place} and shut V2", network) == "V1! Later, V2! Later"
  expect reading("Shut V1 in Mill St. Expect 12 turns.", network) == "shut V1"
  expect reading("Shut V1 at {place} at 09:00, then shut V2", network) == "shut V1, shut V2"
  expect reading("Shut V1 at {place} slowly at 09:00", network) == "shut V1"
  expect reading("Shut V1 at {place} at 09:00 tomorrow", network) == "V1! tomorrow"
  expect reading("Shut V2 at dawn", network) == "V2! at"
}

test "an unknown name is never operated, and its neighbors still are" {
  expect reading("Shut V11") == "unknown V11"
  expect reading("Shut V1, V99 and V2") == "shut V1, unknown V99, shut V2"
  expect reading("Shut V 1") == "unknown V"
  expect reading("Open V1 and the hydrant") == "open V1"
  expect reading("Shut V1-V4") == "unknown V1-V4"
  expect reading(
    each(
      "Shut the Mill Lane valve",
      "Shut it",
      "Open the bypass in Mill Lane",
      "OPEN THE BYPASS IN MILL LANE",
      "Open the Mill Lane sluice",
      "Shut off P3",
      "Turn off the water",
    )
  ) == "which valve?"
  expect reading("Open V1 and the Mill Lane valve") == "open V1, which valve?"
}

test "a command that may not be carried out doesn't count" {
  expect reading("If needed, shut V1") == "V1! If"
  expect reading("Shut V1 in Mill St. unless it rains") == "V1! in"
  expect reading("Shut V1 or V2") == "V1! or, V2?"
  expect reading("Shut V1 but not V2") == "V1! but, V2?"
  expect reading("Shut V1 halfway") == "V1! halfway"
  expect reading("Shut V1?") == "V1! ?"
  expect reading("Do not shut V1 and open V2") == "V2! not"
  expect reading("Shut V2, after cutting P3") == "V2! after, open up P3"
}

test "a doubtful word stops a plain command, from anywhere in the step" {
  expect reading("Shut V1. Wait, unless it rains") == "V1? unless"
  expect reading("Open V1 to feed P3 if needed") == "V1? if"
  expect reading("Shut V1 and stop halfway") == "V1? halfway"
  expect reading("Shut V2 to isolate P3 after lunch") == "V2? after"
  expect reading("Shut V1 to keep P3 open") == "V1?"
  expect reading("Shut V2 to cut P3") == "V2?, open up P3"
}

test "how far a valve is opened doesn't stop a shutting in another sentence" {
  amount = each("a quarter turn", "halfway", "slowly by half a turn")
  expect reading("Open V10 {amount}. Shut V6.") == "open V10, shut V6"
  expect reading("Shut V6; then open V5 and V10 {amount}.") == "shut V6, open V5, open V10"
}

test "any other word such as \"half\" still stops a shutting" {
  step = each(
    "Open V10 halfway, then shut V6.",
    "Shut V6 and open V10 halfway.",
    "Open V10 halfway in Orchard Way. shut V6.",
    "Open V10 a quarter turn. Shut V6. Stop halfway.",
    "Shut V6. Open it halfway.",
    "Shut V6. Open halfway only.",
    "Shut V6. Open V10 and stop halfway.",
    "Shut V6. Open V10 to leave it halfway.",
    "Shut V6. Check the open valve V5 halfway.",
  )
  expect (step, reading(step).contains("V6? halfway")) == (step, true)
}

test "a valve that's named in some other way is a doubt" {
  expect reading(
    each(
      "V1 is to be shut",
      "Isolate V1",
      "Tell the crew to open V1",
      "Do not forget to open V1",
      "Flush P3 through V1",
      "Check V1 is not open",
      "Make sure V1 is on",
      "Replace V1",
    )
  ) == "V1?"
  expect reading("Shut V1 to V4") == "V1! to, V4?"
  expect reading("Shut V1, and V2 stays as it is") == "V1! stays, V2! stays"
  expect reading("Locate V1 and open it") == "which valve?"
}

test "a command that doesn't count is flagged, whatever else its clause names" {
  expect reading(each("Shut the valve near V4", "Open the bypass beside V4")) == "which valve?"
  expect reading("Open up a section of P3 between V2 and V3") == "open up P3"
  expect reading("Open up the main between V2 and V3") == "which pipe?"
  expect reading("Do not open V10 - shut V4") == "V4! not"
  expect reading(each("In an emergency shut V4", "In an emergency, quickly shut V4")) == "V4! In"
  expect reading("Check pressure: Close V4") == "V4?"
}

test "a landmark, a prohibition or a street isn't taken for a command" {
  expect reading(
    each(
      "Close Mill Lane near V4",
      "Put a cone near V4 to mark it",
      "Open the hydrant between V3 and V4",
      "Do not open or shut V4",
      "Do not open V10 or shut V4",
      "Locate the Weir Close valve V4",
    )
  ) == ""
}

test "a check operates nothing" {
  expect reading(each("Check that V1 is shut", "Leave V1 closed")) == "V1 is shut"
  expect reading("Make sure V1 and V2 are open") == "V1 is open, V2 is open"
  expect reading(each("Do not open V10", "Never shut V1 and V2", "Locate V1 and mark it")) == ""
}

test "a pipe is opened up by any verb that isn't known to be harmless" {
  expect reading(
    each(
      "Cut P3",
      "Open up P3",
      "Open pipe p3",
      "Open up the main at P3",
      "Break into P3 between V2 and V3",
      "Grind through P3",
      "P3 can now be worked on",
      "Locate P3 and cut it",
      "Expose P3. Remove a section.",
      "Isolate P3 to open it up",
      "Expose P3 to remove a section",
      "Do not wait, cut P3",
      "If it's dry, drill P3",
    )
  ) == "open up P3"
  expect reading("Cut P3 and P4") == "open up P3, open up P4"
  expect reading("Shut V2 ready to cut P3") == "V2! ready, open up P3"
}

test "work on a pipe that isn't named is a doubt" {
  expect reading(
    each(
      "Cut into the main",
      "Open up the pipe in Mill Lane",
      "Grind through the main",
      "Start cutting",
    )
  ) == "which pipe?"
  expect reading("Cut P33") == "unknown P33"
}

test "other instructions do nothing" {
  expect reading(
    each(
      "",
      "Warn residents about the repair to P3",
      "Flush P3 and take a sample",
      "Close Church Road",
      "CLOSE CHURCH ROAD",
      "Flush P3 until it runs clear",
      "Put out signs in Main Street",
      "Open the hydrant",
      "Remove the barriers",
    )
  ) == ""
}

const parts = [
  "Shut", "open", "up", "cut", "check", "flush", "not", "if", "and", "then", ",", ".", "the", "is",
  "valve", "main", "it", "near", "quickly", "V1", "V10", "V11", "V1x", "P3", "P33",
]

fn words_from(picks: [u8]) -> List<Text> {
  picks.first_items(12).map(number => Text(pick(parts, number)))
}

test "in any sentence, a move needs its verb and its name, and no slip is silent" (
  picks: List<u8>,
) {
  said = [Text(each("Shut V1", "open V10", "cut"))] + words_from(picks)
  text = said.join(" ")
  found = actions(example, untimed_words(example, text))
  for action in found {
    if action is :move(valve, position) {
      expect text.words().has(example.valves[valve].name)
        and not said.has("if")
        and not said.has("not")
      expect text.words().has(if position == :shut { "Shut" } else { "open" })
    }
  }

  for name in ["V11", "V1x", "P33"] {
    if said.has(name) { expect found.has(:doubt(:unknown_name(name))) }
  }
}

test "whatever surrounds it, cutting a pipe opens it up" (before: List<u8>, after: List<u8>) {
  said = words_from(before) + ["now cut P3"] + words_from(after)
  expect actions(example, untimed_words(example, said.join(" "))).has(:open_up(2))
}

test "a harmless verb doesn't cover for the rest of its step" {
  expect reading(
    each(
      "Flush P3, then grind the collar off",
      "Expose P3 and take out the split length",
      "Wait for the fitter to grind through P3",
      "Check P3 by making a cut",
      "Isolate P3 and start the repair",
      "Expose P3 and take the stop off",
    )
  ) == "open up P3"
  expect reading("Carry out the repair") == "which pipe?"
  expect reading(each("Locate V10 and wind it anticlockwise", "Repeat step 3")) == "which valve?"
  expect reading(each("Go to Mill Lane and locate P3.", "Check the repair on P3")) == ""
  expect reading("After the repair, open V1 to feed P3") == "open V1"
}

test "a prohibition doesn't cover for a command later in its clause" {
  expect reading(
    each(
      "Never open V10: shut boundary valve V4",
      "Do not open V10 - be sure to shut V4",
      "Do not open or shut V10 (close 6in valve V4)",
    )
  ) == "V4?"
  expect reading(
    each(
      "Do not open V10 until V4 is shut",
      "Do not shut V3 while V4 is open and V5 is shut",
      "Never open V10 or the shut valve V4",
    )
  ) == ""
}

test "a colon or a dash doesn't hide work on a pipe, or a command that names no valve" {
  mark = each(": ", " - ", " – ", " — ")
  expect reading("Flush P3{mark}grind the collar off") == "open up P3"
  expect reading("Do not open V10{mark}grind through P3") == "open up P3"
  expect reading("Flush P3{mark}shut it") == "which valve?"
  expect reading("Never open V10{mark}close the sluice") == "which valve?"
  expect reading("Close the road{mark}shut the sluice") == "which valve?"
  expect reading("Locate V4{mark}turn off") == "V4?, which valve?"
}

test "what's harmless is still so after a colon or a dash" {
  mark = each(": ", " - ")
  step = each("Flush P3{mark}10 minutes", "Flush{mark}P3", "Locate P3{mark}mark it")
  expect reading(step) == ""
  expect reading("Shut V1{mark}slowly{mark}on P2") == "shut V1"
}

test "a harmless verb covers a name that's described, or that a word such as \"at\" leads to" {
  expect reading(
    each(
      "Check the pressure at V3",
      "Do not open boundary valve V10",
      "Locate both boundary valves V1 and V10",
      "Never open V10 nor V4",
      "Flush through the new main P3",
      "Flush the hydrant and P3",
      "Excavate around P3",
      "Dig a trial hole above P3",
      "Warn residents served by P3",
      "Tag V10 \"Do not operate\"",
      "Warn residents before the repair to P3",
    )
  ) == ""
  expect reading("Open V10 to feed Orchard Way through P10") == "open V10"
}

test "brackets and lists needn't hold an instruction" {
  expect reading(
    each(
      "Flush P3 (10 minutes)",
      "Flush the main (P3) until it runs clear",
      "Locate V3 (outside the bank)",
      "Do not open V3, V4 or V10",
      "Do not open V10 until V3 and V4 are shut",
    )
  ) == ""
  expect reading("Check: V3 is shut, V4 is shut") == "V3 is shut, V4 is shut"
}

test "a condition or an errand isn't work on the step's pipe" {
  expect reading(
    each(
      "Flush P3, if needed",
      "Flush P3 (if needed)",
      "Flush P3. When it runs clear, take a chlorine sample.",
      "If it's cloudy then flush P3 and make a note",
      "Expose P3. Do not backfill.",
      "FLUSH P3 AND TAKE A SAMPLE",
    )
  ) == ""
}

test "a street's main in a valve's place isn't work" {
  network = network_file.parse("""
    kind,name,from,to,normal,street
    source,Tower,A,,,
    valve,V1,A,B,open,The bank (High Street main)
    pipe,P1,B,C,,High Street
    """)
  expect reading("Shut V1 at the bank (High Street main) on P1", network) == "shut V1"
  expect reading("Shut V1 at the bank (High Street main), then flush P1", network) == "shut V1"
}

test "testing is read as flushing is" {
  (before, after) = each(
    ("", " P3."),
    ("First ", " pipe P3 and P4."),
    ("Shut V2 to ", " P3."),
    ("Shut V2, ", " P3, then open V2."),
    ("Expose P3 and ", " it."),
    ("Expose P3 and do a ", "."),
    ("Locate P3: ", " the main."),
    ("Leave V10 shut while you ", " P3."),
    ("", " P3, then grind the collar off."),
    ("", " V3."),
  )
  verb = each("Test", "pressure test", "PRESSURE  TEST", "pressure-test")
  expect reading(before + verb + after) == reading(before + "flush" + after)
}

test "\"pressure\" alone isn't a verb that the editor knows" {
  expect reading(each("Pressure P3", "Pressure wash P3", "Pressure: test P3")) == "open up P3"
}

test "a test main or a test valve doesn't hide the verb before it" {
  kind = each("test", "the test", "pressure test", "the new pressure test", "pressure-test")
  expect reading("Leave V10 shut while you grind through {kind} main P3")
    == "V10 is shut, open up P3"
  expect reading("Check the flow by cracking {kind} valve V3") == "V3?"
}

test "a plain command closes up its pipes" {
  expect reading(
    each(
      "Close up P5.",
      "CLOSE UP THE MAIN P5",
      "Warn residents, then carefully close up pipe p5 in Mill Lane",
      "Close up P5 (in Mill Lane)",
      "Close up P5 to refill P6",
      "Close up P5 and pressure test it",
    )
  ) == "close up P5"
  expect reading("Close up P4 and P5") == "close up P4, close up P5"
  expect reading("Close up V6") == "shut V6"
  expect reading("Close up V6, P99 and P5") == "shut V6, unknown P99, close up P5"
}

test "any other \"close up\" is a doubt, and closes nothing" {
  (step, expected) = each(
    ("Close up P5 if needed", "P5! if"),
    ("Close up P4 and P5 tomorrow", "P4! tomorrow, P5! tomorrow"),
    ("Close up P5. Or not.", "P5! Or, open up P5"),
    ("Close up P5 to flush P6 after lunch", "P5! after"),
    ("Close up P5 to keep P6 open", "P5! unclear"),
    ("When it's mended, close up P5", "P5! When"),
    ("Afterwards close up P5", "open up P5, P5! Afterwards"),
    ("Afterwards Close up P5", "open up P5, P5! unclear"),
    ("Do not forget to close up P5", "open up P5, P5! not"),
    ("Flush P6: close up P5", "open up P5, P5! Flush"),
    ("Close up P5 to drain P4", "open up P5, open up P4, P5! unclear"),
    ("Close up P5 (grind through P3)", "P5! grind, open up P5, open up P3"),
    ("Close up the P5 valve", "P5! unclear, which valve?"),
  )
  expect (step, reading(step)) == (step, expected)
}

test "no other wording closes a pipe up" {
  expect reading(each("Close P5", "Shut up P5", "Close P5 up", "Close up the main", "Close it up"))
    == "which valve?"
  expect reading("Seal P5") == "open up P5"
  expect reading(each("Do not close up P5", "Never close up P5", "Don't open V3 or close up P5"))
    == ""
}

test "an item with no name isn't closed up in silence" {
  expect reading("Close up P5 and the Mill Lane sluice") == "close up P5, which valve?, open up P5"
  expect reading("Close up P5 and the Mill Lane main").contains("which pipe?")
}

test "a check of pipes is read in each of its wordings, and opens nothing up" {
  check = each("Check", "confirm", "ENSURE", "Verify", "Make sure") + each(" ", " that ")
  state = each("isolated", "dry")
  expect reading("{check}P5 is {state}.") == "P5 is dry"
  expect reading("{check}the pipes P4, P5 and P6 are {state}") == "P4 is dry, P5 is dry, P6 is dry"
}

test "a check of pipes is found among other words" {
  (step, expected) = each(
    ("Shut V4, then check the P5 main is now fully isolated", "shut V4, P5 is dry"),
    ("Shut V4 to ensure P5 is isolated", "shut V4, P5 is dry"),
    ("Tell the fitter to check P5 is dry", "P5 is dry"),
    ("Check P4 is dry and P5 is isolated", "P4 is dry, P5 is dry"),
    ("Check that V3 is shut and P5 is dry", "V3 is shut, P5 is dry"),
    ("Check P5 is dry near P7", "P5 is dry"),
    ("Check P99 and P5 are dry", "unknown P99, P5 is dry"),
    ("Check P5 is dry, then cut it", "P5 is dry, open up P5"),
    ("Check P5 is dry before cutting", "open up P5"),
  )
  expect (step, reading(step)) == (step, expected)
}

test "other words about a pipe aren't a check" {
  expect reading(
    each(
      "Check P5",
      "Check whether P5 is dry",
      "Check P5 is not isolated",
      "Check P5 is full",
      "Check the trench between P4 and P5 is dry",
      "Note that P5 is dry",
    )
  ) == ""
}
