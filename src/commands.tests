// Builds commands from pieces that README.md's rule allows or doesn't, and checks which count.
import ./network { Position }
import ./procedure { follow }
import ./samples { example, pick }
import ./sentence { Action }
import ./wording

// Each piece comes with the word of it that's in the way of a shutting, and of an opening.
type Piece { text: Text, for_shutting: Text?, for_opening: Text? }

fn Piece.in_the_way(self, position: Position) -> Text? {
  if position == :shut { @for_shutting } else { @for_opening }
}

fn allowed(text: Str) -> Piece { Piece { text, for_shutting: none, for_opening: none } }

fn remark(text: Str, word: Str) -> Piece { Piece { text, for_shutting: word, for_opening: word } }

fn only_to_open(text: Str, word: Str) -> Piece {
  Piece { text, for_shutting: word, for_opening: none }
}

const beginnings: List<Piece> = [
  allowed(""),
  allowed("First, "),
  allowed("Bad access here. "),
  allowed("At 09:00, "),
  allowed("Bad access in Orchard Way. At 9:05 "),
  remark("At 9am, ", "At"),
  remark("At 09:00 on Tuesday, ", "on"),
  only_to_open("When it's safe, ", "When"),
  only_to_open("Once ready, ", "Once"),
  only_to_open("Finally, after lunch, ", "after"),
  remark("Before noon, ", "Before"),
]

const earlier_parts: List<Piece> = [
  allowed("warn residents, "),
  allowed("first go to Weir Close and "),
  allowed("locate V5 and V6, then "),
  allowed("remove the barriers, and then "),
  allowed("wait, then at 23:59 "),
  remark("in an emergency, ", "in"),
  remark("only then, ", "only"),
  remark("telephone control and ", "telephone"),
  remark("warn the school, once approved, ", "once"),
]

// V2 is in every list, so its place is always allowed.
const lists: List<(Text, List<Text>)> = [
  ("V2", ["V2"]),
  ("the valve v2", ["V2"]),
  ("V3 and V2", ["V3", "V2"]),
  ("both valves V2, V3 & V4", ["V2", "V3", "V4"]),
]

const additions: List<Piece> = [
  allowed(" slowly"),
  allowed(", fully"),
  allowed(" on P3"),
  allowed(" at 09:00"),
  allowed(" in Weir Close"),
  allowed(" at high street"),
  allowed(" at High Street, outside the bank"),
  only_to_open(" a quarter turn", "a"),
  only_to_open(" by 3 turns", "by"),
  remark(" cover", "cover"),
  remark(" - no", "no"),
  remark(" (by hand)", "by"),
  remark(" in an emergency", "in"),
  remark(" on Tuesday", "on"),
  remark(" at Orchard Way, zone boundary", "zone"),
  remark(" to 50%", "to"),
  remark(" when told", "when"),
  remark(" at 24:00", "at"),
  remark(" until 09:00", "until"),
]

const purposes: List<Piece> = [
  allowed(""),
  allowed(" to isolate P3 and P4"),
  allowed(" to isolate P3 at 0:00"),
  allowed(" to feed School Street from the east"),
  remark(" to isolate P3, in an emergency", "in"),
  remark(" to suit", "to"),
]

const endings: List<Piece> = [
  allowed(""),
  allowed(". Expect 12 turns."),
  allowed(" and take the key."),
  allowed(", then wait."),
  allowed(", now tag V2."),
  remark(", only on Sunday.", "only"),
  remark(", tomorrow.", "tomorrow"),
]

fn names_valve(clause: Str) -> Bool {
  ["v2", "v3", "v4"].any(name => clause.lower_ascii().contains(name))
}

// The step has to operate all of the valves, or else none, with a flag that quotes the word.
fn check(step: Str, valves: [Text], position: Position, in_the_way: Text?) {
  procedure = follow(example, step)
  moves = procedure.entries.filter_map(entry => {
    :move(valve, to) = entry.action else return none
    "{to.name} {example.valves[valve].name}"
  })

  doubts = procedure.flags
    .filter(flag => flag.problem is :doubt(_))
    .map(flag => wording.problem(example, procedure.lines, flag.problem))
  if in_the_way is some(word) {
    expect (step, moves.size) == (step, 0)
    for valve in valves {
      expect doubts.has(
        "{valve} doesn't count as operated, because the step says \"{word}\". "
          + "Put a remark in a sentence of its own."
      )
    }
  } else {
    expect (step, moves) == (step, valves.map(valve => "{position.name} {valve}"))

    // A clause that speaks of a turn and names no valve is flagged for that, as a separate matter.
    has_lone_turn =
      step.split(',').any(clause => clause.contains("quarter turn") and not names_valve(clause))
    expect doubts.map(doubt => doubt.starts_with("Name the valve."))
      == List.filled(if has_lone_turn { 1 } else { 0 }, true)
  }
}

type Picks { beginning: u8, earlier: List<u8>, list: u8, added: List<u8>, purpose: u8, ending: u8 }

// Returns the command, with the pieces that were picked to go before and after it.
fn Picks.around(self, command: Str) -> List<Piece> {
  [pick(beginnings, @beginning)]
    + @earlier.first_items(2).map(number => pick(earlier_parts, number))
    + [allowed(command)]
    + @added.first_items(3).map(number => pick(additions, number))
    + [pick(purposes, @purpose), pick(endings, @ending)]
}

// Returns the step, and the first word that's in its way. Most commands would have a remark, so
// each is also tried without the pieces that are in the way.
fn assemble(pieces: [Piece], position: Position, keeps_remarks: Bool) -> (Text, Text?) {
  kept = pieces.filter(piece => keeps_remarks or piece.in_the_way(position) is none)
  in_the_way = kept.filter_map(piece => piece.in_the_way(position))
  (kept.map(piece => piece.text).join(""), in_the_way.first())
}

test "a command counts exactly when it's plain" (picks: Picks, position: Position) {
  (list, valves) = pick(lists, picks.list)
  (step, in_the_way) = assemble(picks.around("{position.name} {list}"), position, each(true, false))
  check(step, valves, position, in_the_way)
}

fn actions_of(step: Str) -> List<Action> {
  follow(example, step).entries.map(entry => entry.action)
}

test "a pipe is closed up exactly when the same words would shut a valve" (picks: Picks) {
  // A pipe has no place of its own, apart from its street.
  pieces =
    picks.around("close up P5 and P6").filter(piece => not piece.text.contains("outside the bank"))
  (step, in_the_way) = assemble(pieces, :shut, each(true, false))
  actions = actions_of(step)
  closed = actions.filter(action => action is :close_up(_))
  doubts = actions.filter(action => action is :doubt(:not_closed_up(..)))
  if in_the_way is some(word) {
    expect (step, closed) == (step, [])
    expect doubts == [:doubt(:not_closed_up(4, word)), :doubt(:not_closed_up(5, word))]
  } else {
    expect (step, closed, doubts) == (step, [:close_up(4), :close_up(5)], [])
  }
}

test "a word that the editor doesn't know is always in the way" (
  letters: List<u8>,
  position: Position,
) {
  word = "q" + letters.map(letter => "{Char('a' + letter % 26)}").join("")
  if word is "quarter" { return }
  command = "{position.name} V3 and V4"
  step = each(
    "{command} {word}",
    "{command}, {word}",
    "{command} slowly in Mill Lane {word}.",
    "{word}, {command}",
    "Warn residents and {word}, then {command}",
  )
  check(step, ["V3", "V4"], position, word)
}

const openers: List<Text> = [
  "",
  "Check pressure",
  "Wait near V1",
  "Flush P3",
  "Never shut V1",
  "Do not open the road",
  "Emergency",
  "Shut V1",
  "Note",
]

test "whatever comes before it, a command moves its valve or is flagged" {
  (verb, name) = each(("Close", "V4"), ("shut", "V4"), ("Open", "V10"))
  object = each(
    "",
    "the valve ",
    "boundary valve ",
    "the valve near ",
    "the bypass between V1 and ",
    "it beside ",
  )
  step = "{each(openers)}{each(", ", ": ", " - ", " and ", ". ")}{verb} {object}{name}"
  procedure = follow(example, step)
  is_moved = procedure.left_out.any(valve => example.valves[valve].name == name)
  if not is_moved { expect (step, procedure.flags.is_empty()) == (step, false) }
}

test "a landmark never takes a flag away" {
  step = "{each("Shut", "Open", "Open up", "Cut", "Grind through")} "
    + each("the valve", "the main", "P3", "a section of P3", "the bypass", "the hydrant")
  landmark = each("near V4", "between V2 and V3")
  expect follow(example, "{step} {landmark}").flags == follow(example, step).flags
}

const phrases: List<Text> = [
  " shut V3", " open V10", " close up P5", " Close", " V4", " P3", " V99", " flush", " grind",
  " warn residents", " check", " is dry", " the", " it", " cover", " slowly", " in", " Orchard Way",
  " in Orchard Way", " a quarter turn", " to isolate", " when", " if", " not", " tomorrow", " must",
  " and", " then", ",", ".", ";", ":", " (",
]

fn phrases_from(picks: [u8]) -> Text {
  picks.first_items(5).map(number => pick(phrases, number)).join("")
}

type Surroundings { before: List<u8>, between: List<u8>, after: List<u8> }

test "whatever words surround it, a time in its place changes nothing" (around: Surroundings) {
  (before, after) = (phrases_from(around.before), phrases_from(around.after))
  (timed, untimed) = each(
    ("{before}; at 09:00 shut V3{after}", "{before}; shut V3{after}"),
    ("{before}. At 09:00, Warn residents{after}", "{before}. Warn residents{after}"),
    ("{before} then at 09:00, V4{after}", "{before} then V4{after}"),
    ("{before}; shut V3 at 09:00 slowly{after}", "{before}; shut V3 slowly{after}"),
  )
  expect (timed, actions_of(timed)) == (timed, actions_of(untimed))
}

test "wherever it stands after a command's verb, a time never makes that command plain" (
  around: Surroundings,
) {
  // No phrase has these names, so only this command can give the action.
  (verb, name) = each((" shut", " V6"), (" open", " V5"), (" close up", " P6"))
  action = actions_of(verb + name)[0]
  start = phrases_from(around.before) + verb
  (between, after) = (phrases_from(around.between), phrases_from(around.after))
  (first, rest) = each((start + name + between, after), (start + between, name + after))
  timed = "{first} at 09:00{rest}"
  if actions_of(timed).has(action) {
    expect (timed, actions_of(first + rest).has(action)) == (timed, true)
  }
}
