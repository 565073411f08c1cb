import ./samples { example, pick }

// The tests of each part are beside it in sentence/, and share this helper.
//
// "V1?" is a valve that's in doubt, and "V1! word" is one whose command isn't plain.
fn reading(step: Str, network: Network = example) -> Text {
  actions(network, untimed_words(network, step))
    .map(action => match action {
      :move(valve, position) => "{position.name} {network.valves[valve].name}"
      :open_up(pipe) => "open up {network.pipes[pipe].name}"
      :close_up(pipe) => "close up {network.pipes[pipe].name}"
      :confirm_dry(pipe) => "{network.pipes[pipe].name} is dry"
      :confirm(valve, position) => "{network.valves[valve].name} is {position.name}"
      :doubt(:unknown_name(name)) => "unknown {name}"
      :doubt(:not_operated(valve)) => "{network.valves[valve].name}?"
      :doubt(:hedged(valve, hedge)) => "{network.valves[valve].name}? {hedge}"
      :doubt(:not_plain(valve, word)) => "{network.valves[valve].name}! {word}"
      :doubt(:not_closed_up(pipe, word)) => "{network.pipes[pipe].name}! {word else "unclear"}"
      :doubt(:no_valve_named) => "which valve?"
      :doubt(:no_pipe_named) => "which pipe?"
    })
    .join(", ")
}

test "other instructions do nothing" {
  expect reading(
    each(
      "",
      "Warn residents about the repair to P3",
      "Flush P3 and take a sample",
      "Close Church Road",
      "CLOSE CHURCH ROAD",
      "Flush P3 until it runs clear",
      "Put out signs in Main Street",
      "Open the hydrant",
      "Remove the barriers",
    )
  ) == ""
}

const parts = [
  "Shut", "open", "up", "cut", "check", "flush", "not", "if", "and", "then", ",", ".", "the", "is",
  "valve", "main", "it", "near", "quickly", "V1", "V10", "V11", "V1x", "P3", "P33",
]

fn words_from(picks: [u8]) -> List<Text> {
  picks.first_items(12).map(number => Text(pick(parts, number)))
}

test "in any sentence, a move needs its verb and its name, and no slip is silent" (
  picks: List<u8>,
) {
  said = [Text(each("Shut V1", "open V10", "cut"))] + words_from(picks)
  text = said.join(" ")
  found = actions(example, untimed_words(example, text))
  for action in found {
    if action is :move(valve, position) {
      expect text.words().has(example.valves[valve].name)
        and not said.has("if")
        and not said.has("not")
      expect text.words().has(if position == :shut { "Shut" } else { "open" })
    }
  }

  for name in ["V11", "V1x", "P33"] {
    if said.has(name) { expect found.has(:doubt(:unknown_name(name))) }
  }
}

test "whatever surrounds it, cutting a pipe opens it up" (before: List<u8>, after: List<u8>) {
  said = words_from(before) + ["now cut P3"] + words_from(after)
  expect actions(example, untimed_words(example, said.join(" "))).has(:open_up(2))
}
