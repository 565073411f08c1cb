import ./samples { example, pick }
import ./network_file

// "V1?" is a valve that's in doubt, and "V1! word" is one whose command isn't plain.
fn reading(step: Str, network: Network = example) -> Text {
  actions(network, untimed_words(network, step))
    .map(action => match action {
      :move(valve, position) => "{position.name} {network.valves[valve].name}"
      :open_up(pipe) => "open up {network.pipes[pipe].name}"
      :close_up(pipe) => "close up {network.pipes[pipe].name}"
      :confirm_dry(pipe) => "{network.pipes[pipe].name} is dry"
      :confirm(valve, position) => "{network.valves[valve].name} is {position.name}"
      :doubt(:unknown_name(name)) => "unknown {name}"
      :doubt(:not_operated(valve)) => "{network.valves[valve].name}?"
      :doubt(:hedged(valve, hedge)) => "{network.valves[valve].name}? {hedge}"
      :doubt(:not_plain(valve, word)) => "{network.valves[valve].name}! {word}"
      :doubt(:not_closed_up(pipe, word)) => "{network.pipes[pipe].name}! {word else "unclear"}"
      :doubt(:no_valve_named) => "which valve?"
      :doubt(:no_pipe_named) => "which pipe?"
    })
    .join(", ")
}

test "an unknown name is never operated, and its neighbors still are" {
  expect reading("Shut V11") == "unknown V11"
  expect reading("Shut V1, V99 and V2") == "shut V1, unknown V99, shut V2"
  expect reading("Shut V 1") == "unknown V"
  expect reading("Open V1 and the hydrant") == "open V1"
  expect reading("Shut V1-V4") == "unknown V1-V4"
  expect reading(
    each(
      "Shut the Mill Lane valve",
      "Shut it",
      "Open the bypass in Mill Lane",
      "OPEN THE BYPASS IN MILL LANE",
      "Open the Mill Lane sluice",
      "Shut off P3",
      "Turn off the water",
    )
  ) == "which valve?"
  expect reading("Open V1 and the Mill Lane valve") == "open V1, which valve?"
}

test "a valve that's named in some other way is a doubt" {
  expect reading(
    each(
      "V1 is to be shut",
      "Isolate V1",
      "Tell the crew to open V1",
      "Do not forget to open V1",
      "Flush P3 through V1",
      "Check V1 is not open",
      "Make sure V1 is on",
      "Replace V1",
    )
  ) == "V1?"
  expect reading("Shut V1 to V4") == "V1! to, V4?"
  expect reading("Shut V1, and V2 stays as it is") == "V1! stays, V2! stays"
  expect reading("Locate V1 and open it") == "which valve?"
}

test "a command that doesn't count is flagged, whatever else its clause names" {
  expect reading(each("Shut the valve near V4", "Open the bypass beside V4")) == "which valve?"
  expect reading("Open up a section of P3 between V2 and V3") == "open up P3"
  expect reading("Open up the main between V2 and V3") == "which pipe?"
  expect reading("Do not open V10 - shut V4") == "V4! not"
  expect reading(each("In an emergency shut V4", "In an emergency, quickly shut V4")) == "V4! In"
  expect reading("Check pressure: Close V4") == "V4?"
}

test "a landmark, a prohibition or a street isn't taken for a command" {
  expect reading(
    each(
      "Close Mill Lane near V4",
      "Put a cone near V4 to mark it",
      "Open the hydrant between V3 and V4",
      "Do not open or shut V4",
      "Do not open V10 or shut V4",
      "Locate the Weir Close valve V4",
    )
  ) == ""
}

test "a pipe is opened up by any verb that isn't known to be harmless" {
  expect reading(
    each(
      "Cut P3",
      "Open up P3",
      "Open pipe p3",
      "Open up the main at P3",
      "Break into P3 between V2 and V3",
      "Grind through P3",
      "P3 can now be worked on",
      "Locate P3 and cut it",
      "Expose P3. Remove a section.",
      "Isolate P3 to open it up",
      "Expose P3 to remove a section",
      "Do not wait, cut P3",
      "If it's dry, drill P3",
    )
  ) == "open up P3"
  expect reading("Cut P3 and P4") == "open up P3, open up P4"
  expect reading("Shut V2 ready to cut P3") == "V2! ready, open up P3"
}

test "work on a pipe that isn't named is a doubt" {
  expect reading(
    each(
      "Cut into the main",
      "Open up the pipe in Mill Lane",
      "Grind through the main",
      "Start cutting",
    )
  ) == "which pipe?"
  expect reading("Cut P33") == "unknown P33"
}

test "other instructions do nothing" {
  expect reading(
    each(
      "",
      "Warn residents about the repair to P3",
      "Flush P3 and take a sample",
      "Close Church Road",
      "CLOSE CHURCH ROAD",
      "Flush P3 until it runs clear",
      "Put out signs in Main Street",
      "Open the hydrant",
      "Remove the barriers",
    )
  ) == ""
}

const parts = [
  "Shut", "open", "up", "cut", "check", "flush", "not", "if", "and", "then", ",", ".", "the", "is",
  "valve", "main", "it", "near", "quickly", "V1", "V10", "V11", "V1x", "P3", "P33",
]

fn words_from(picks: [u8]) -> List<Text> {
  picks.first_items(12).map(number => Text(pick(parts, number)))
}

test "in any sentence, a move needs its verb and its name, and no slip is silent" (
  picks: List<u8>,
) {
  said = [Text(each("Shut V1", "open V10", "cut"))] + words_from(picks)
  text = said.join(" ")
  found = actions(example, untimed_words(example, text))
  for action in found {
    if action is :move(valve, position) {
      expect text.words().has(example.valves[valve].name)
        and not said.has("if")
        and not said.has("not")
      expect text.words().has(if position == :shut { "Shut" } else { "open" })
    }
  }

  for name in ["V11", "V1x", "P33"] {
    if said.has(name) { expect found.has(:doubt(:unknown_name(name))) }
  }
}

test "whatever surrounds it, cutting a pipe opens it up" (before: List<u8>, after: List<u8>) {
  said = words_from(before) + ["now cut P3"] + words_from(after)
  expect actions(example, untimed_words(example, said.join(" "))).has(:open_up(2))
}

test "a harmless verb doesn't cover for the rest of its step" {
  expect reading(
    each(
      "Flush P3, then grind the collar off",
      "Expose P3 and take out the split length",
      "Wait for the fitter to grind through P3",
      "Check P3 by making a cut",
      "Isolate P3 and start the repair",
      "Expose P3 and take the stop off",
    )
  ) == "open up P3"
  expect reading("Carry out the repair") == "which pipe?"
  expect reading(each("Locate V10 and wind it anticlockwise", "Repeat step 3")) == "which valve?"
  expect reading(each("Go to Mill Lane and locate P3.", "Check the repair on P3")) == ""
  expect reading("After the repair, open V1 to feed P3") == "open V1"
}

test "a prohibition doesn't cover for a command later in its clause" {
  expect reading(
    each(
      "Never open V10: shut boundary valve V4",
      "Do not open V10 - be sure to shut V4",
      "Do not open or shut V10 (close 6in valve V4)",
    )
  ) == "V4?"
  expect reading(
    each(
      "Do not open V10 until V4 is shut",
      "Do not shut V3 while V4 is open and V5 is shut",
      "Never open V10 or the shut valve V4",
    )
  ) == ""
}

test "a colon or a dash doesn't hide work on a pipe, or a command that names no valve" {
  mark = each(": ", " - ", " – ", " — ")
  expect reading("Flush P3{mark}grind the collar off") == "open up P3"
  expect reading("Do not open V10{mark}grind through P3") == "open up P3"
  expect reading("Flush P3{mark}shut it") == "which valve?"
  expect reading("Never open V10{mark}close the sluice") == "which valve?"
  expect reading("Close the road{mark}shut the sluice") == "which valve?"
  expect reading("Locate V4{mark}turn off") == "V4?, which valve?"
}

test "what's harmless is still so after a colon or a dash" {
  mark = each(": ", " - ")
  step = each("Flush P3{mark}10 minutes", "Flush{mark}P3", "Locate P3{mark}mark it")
  expect reading(step) == ""
  expect reading("Shut V1{mark}slowly{mark}on P2") == "shut V1"
}

test "a harmless verb covers a name that's described, or that a word such as \"at\" leads to" {
  expect reading(
    each(
      "Check the pressure at V3",
      "Do not open boundary valve V10",
      "Locate both boundary valves V1 and V10",
      "Never open V10 nor V4",
      "Flush through the new main P3",
      "Flush the hydrant and P3",
      "Excavate around P3",
      "Dig a trial hole above P3",
      "Warn residents served by P3",
      "Tag V10 \"Do not operate\"",
      "Warn residents before the repair to P3",
    )
  ) == ""
  expect reading("Open V10 to feed Orchard Way through P10") == "open V10"
}

test "brackets and lists needn't hold an instruction" {
  expect reading(
    each(
      "Flush P3 (10 minutes)",
      "Flush the main (P3) until it runs clear",
      "Locate V3 (outside the bank)",
      "Do not open V3, V4 or V10",
      "Do not open V10 until V3 and V4 are shut",
    )
  ) == ""
  expect reading("Check: V3 is shut, V4 is shut") == "V3 is shut, V4 is shut"
}

test "a condition or an errand isn't work on the step's pipe" {
  expect reading(
    each(
      "Flush P3, if needed",
      "Flush P3 (if needed)",
      "Flush P3. When it runs clear, take a chlorine sample.",
      "If it's cloudy then flush P3 and make a note",
      "Expose P3. Do not backfill.",
      "FLUSH P3 AND TAKE A SAMPLE",
    )
  ) == ""
}

test "a street's main in a valve's place isn't work" {
  network = network_file.parse("""
    kind,name,from,to,normal,street
    source,Tower,A,,,
    valve,V1,A,B,open,The bank (High Street main)
    pipe,P1,B,C,,High Street
    """)
  expect reading("Shut V1 at the bank (High Street main) on P1", network) == "shut V1"
  expect reading("Shut V1 at the bank (High Street main), then flush P1", network) == "shut V1"
}

test "testing is read as flushing is" {
  (before, after) = each(
    ("", " P3."),
    ("First ", " pipe P3 and P4."),
    ("Shut V2 to ", " P3."),
    ("Shut V2, ", " P3, then open V2."),
    ("Expose P3 and ", " it."),
    ("Expose P3 and do a ", "."),
    ("Locate P3: ", " the main."),
    ("Leave V10 shut while you ", " P3."),
    ("", " P3, then grind the collar off."),
    ("", " V3."),
  )
  verb = each("Test", "pressure test", "PRESSURE  TEST", "pressure-test")
  expect reading(before + verb + after) == reading(before + "flush" + after)
}

test "\"pressure\" alone isn't a verb that the editor knows" {
  expect reading(each("Pressure P3", "Pressure wash P3", "Pressure: test P3")) == "open up P3"
}

test "a test main or a test valve doesn't hide the verb before it" {
  kind = each("test", "the test", "pressure test", "the new pressure test", "pressure-test")
  expect reading("Leave V10 shut while you grind through {kind} main P3")
    == "V10 is shut, open up P3"
  expect reading("Check the flow by cracking {kind} valve V3") == "V3?"
}
