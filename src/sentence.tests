import ./samples { town }

const example = town()

fn reading(step: Str) -> Text {
  actions(words.read(example, step))
    .map(action => match action {
      :move(valve, position) => "{position.name} {example.valves[valve].name}"
      :open_up(pipe) => "open up {example.pipes[pipe].name}"
      :confirm(valve, position) => "{example.valves[valve].name} is {position.name}"
      :doubt(:unknown_name(name)) => "unknown {name}"
      :doubt(:not_operated(valve)) => "{example.valves[valve].name}?"
      :doubt(:hedged(valve, hedge)) => "{example.valves[valve].name}? {hedge}"
      :doubt(:no_valve_named) => "which valve?"
      :doubt(:no_pipe_named) => "which pipe?"
    })
    .join(", ")
}

test "a plain command operates its valves" {
  expect reading(
    each(
      "Shut V1.",
      "close valve v1",
      "Slowly shut off the valve V1 outside the bank (12 turns)",
      "Go to Weir Close and shut V1",
      "Close V1 in Weir Close, near V2",
      "Shut V1 on P2 to isolate P3",
      "Shut V1 before 9am and tag it",
    )
  ) == "shut V1"
  expect reading(each("Shut V1, V2, and V3", "Shut V1 & V2, then V3", "Shut V1. Shut V2; shut V3"))
    == "shut V1, shut V2, shut V3"
  expect reading(each("Reopen V1", "Open V1 a quarter turn", "Open V1 to recharge P3")) == "open V1"
  expect reading("Open V10, shut V6 and then cut P4") == "open V10, shut V6, open up P4"
}

test "an unknown name is never operated, and its neighbors still are" {
  expect reading("Shut V11") == "unknown V11"
  expect reading("Shut V1, V99 and V2") == "shut V1, unknown V99, shut V2"
  expect reading("Shut V1-V4") == "unknown V1-V4"
  expect reading(
    each(
      "Shut V 1",
      "Shut the Mill Lane valve",
      "Shut it",
      "Open the bypass in Mill Lane",
      "Open the Mill Lane sluice",
      "Shut off P3",
      "Turn off the water",
    )
  ) == "which valve?"
  expect reading("Open V1 and the Mill Lane valve") == "open V1, which valve?"
}

test "a command that may not be carried out doesn't count" {
  expect reading("If needed, shut V1") == "V1? If"
  expect reading("Shut V1 in Mill St. unless it rains") == "V1? unless"
  expect reading("Shut V1 or V2") == "V1? or, V2?"
  expect reading("Shut V1 but not V2") == "V1? but, V2?"
  expect reading("Shut V1 halfway") == "V1? halfway"
  expect reading("Shut V1?") == "V1? ?"
  expect reading("Do not shut V1 and open V2") == "V2? not"
  expect reading("Shut V2, after cutting P3") == "V2? after, open up P3"
}

test "a valve that's named in some other way is a doubt" {
  expect reading(
    each(
      "V1 is to be shut",
      "Isolate V1",
      "Tell the crew to open V1",
      "Do not forget to open V1",
      "Flush P3 through V1",
      "Check V1 is not open",
      "Make sure V1 is on",
      "Replace V1",
    )
  ) == "V1?"
  expect reading("Shut V1 to V4") == "shut V1, V4?"
  expect reading("Shut V1, and V2 stays as it is") == "V1?, V2?"
  expect reading("Locate V1 and open it") == "which valve?"
}

test "a check operates nothing" {
  expect reading(each("Check that V1 is shut", "Leave V1 closed")) == "V1 is shut"
  expect reading("Make sure V1 and V2 are open") == "V1 is open, V2 is open"
  expect reading(each("Do not open V10", "Never shut V1 and V2", "Locate V1 and mark it")) == ""
}

test "a pipe is opened up by any verb that isn't known to be harmless" {
  expect reading(
    each(
      "Cut P3",
      "Open up P3",
      "Open pipe p3",
      "Open up the main at P3",
      "Break into P3 between V2 and V3",
      "Grind through P3",
      "P3 can now be worked on",
      "Locate P3 and cut it",
      "Expose P3. Remove a section.",
      "Isolate P3 to open it up",
      "Expose P3 to remove a section",
      "Do not wait, cut P3",
      "If it's dry, drill P3",
    )
  ) == "open up P3"
  expect reading("Cut P3 and P4") == "open up P3, open up P4"
  expect reading("Shut V2 ready to cut P3") == "V2?, open up P3"
}

test "work on a pipe that isn't named is a doubt" {
  expect reading(
    each(
      "Cut into the main",
      "Open up the pipe in Mill Lane",
      "Grind through the main",
      "Start cutting",
    )
  ) == "which pipe?"
  expect reading("Cut P33") == "unknown P33"
}

test "other instructions do nothing" {
  expect reading(
    each(
      "",
      "Warn residents about the repair to P3",
      "Flush P3 and take a sample",
      "Close Church Road",
      "Flush P3 until it runs clear",
      "Put out signs in Main Street",
      "Open the hydrant",
      "Remove the barriers",
    )
  ) == ""
}

const parts = [
  "Shut", "open", "up", "cut", "check", "flush", "not", "if", "and", "then", ",", ".", "the", "is",
  "valve", "main", "it", "near", "quickly", "V1", "V10", "V11", "V1x", "P3", "P33",
]

fn words_from(picks: [u8]) -> List<Text> {
  picks.first_items(12).map(pick => Text(parts[pick % parts.size]))
}

test "in any sentence, a move needs its verb and its name, and no slip is silent" (
  picks: List<u8>,
) {
  said = [Text(each("Shut V1", "open V10", "cut"))] + words_from(picks)
  text = said.join(" ")
  found = actions(words.read(example, text))
  for action in found {
    if action is :move(valve, position) {
      expect text.words().has(example.valves[valve].name)
        and not said.has("if")
        and not said.has("not")
      expect text.words().has(if position == :shut { "Shut" } else { "open" })
    }
  }

  for name in ["V11", "V1x", "P33"] {
    if said.has(name) { expect found.has(:doubt(:unknown_name(name))) }
  }
}

test "whatever surrounds it, cutting a pipe opens it up" (before: List<u8>, after: List<u8>) {
  said = words_from(before) + ["now cut P3"] + words_from(after)
  expect actions(words.read(example, said.join(" "))).has(:open_up(2))
}

test "a harmless verb doesn't cover for the rest of its step" {
  expect reading(
    each(
      "Flush P3, then grind the collar off",
      "Expose P3 and take out the split length",
      "Wait for the fitter to grind through P3",
      "Check P3 by making a cut",
      "Isolate P3 and start the repair",
    )
  ) == "open up P3"
  expect reading("Carry out the repair") == "which pipe?"
  expect reading(each("Locate V10 and wind it anticlockwise", "Repeat step 3")) == "which valve?"
  expect reading(each("Go to Mill Lane and locate P3.", "Check the repair on P3")) == ""
  expect reading("After the repair, open V1 to feed P3") == "open V1"
}
