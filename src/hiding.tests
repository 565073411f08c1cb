// Puts an instruction that has to be flagged among harmless words, and checks that it still is.
import ./flags { Problem }
import ./network_file
import ./procedure { follow }
import ./samples { example, pick, town_list }

// These leave P5 dry and P3 live.
const isolation = "Shut V3 and V4."

const harmless: List<Text> = [
  "Check the pressure",
  "Locate V1",
  "Check that V3 is shut",
  "Leave V1 open",
  "Do not open V10",
  "Flush P2",
  "Warn the residents of Weir Close",
]

// No word of the vocabulary starts with "x".
fn unknown_verb(letters: [u8]) -> Text {
  "x" + letters.first_items(8).map(letter => "{Char('a' + letter % 26)}").join("") + "e"
}

// Returns the step's problems, which mustn't depend on whether it's typed in capitals.
fn problems_in(step: Str, in_capitals: Bool) -> List<Problem> {
  typed = if in_capitals { step.upper_ascii() } else { Text(step) }
  follow(example, "{isolation}\n{typed}").flags.map(flag => flag.problem)
}

fn expect_flag_for_v4(step: Str, in_capitals: Bool) {
  is_flagged = problems_in(step, in_capitals).any(
    problem => problem is :doubt(:not_operated(valve) | :not_plain(valve, _))
      and example.valves[valve].name == "V4"
  )
  expect (step, is_flagged) == (step, true)
}

fn expect_flag_for_p3(step: Str, in_capitals: Bool) {
  is_flagged = problems_in(step, in_capitals)
    .any(problem => problem is :live_pipe(pipe, _) and example.pipes[pipe].name == "P3")
  expect (step, is_flagged) == (step, true)
}

test "the harmless steps are harmless" {
  expect problems_in(each(harmless), each(false, true)) == []
}

type Picks { opener: u8, link: u8, letters: List<u8>, object: u8, in_capitals: Bool }

const links: List<Text> = [
  " while ", " before ", " by ", " but ", " until you ", " so you can ", " to ", " to carefully ",
]

test "a valve is flagged whatever verb acts on it, and whatever harmless one came first" (
  picks: Picks,
) {
  verb = each(unknown_verb(picks.letters), "shut", "crack", "turn on", "turning off", "operating")
  object = pick(["V4", "valve V4", "the boundary valve V4", "both V3 and V4"], picks.object)
  step = "{pick(harmless, picks.opener)}{pick(links, picks.link)}{verb} {object}"
  expect_flag_for_v4(step, picks.in_capitals)
}

test "a live pipe is flagged whatever verb acts on it, and whatever harmless one came first" (
  picks: Picks,
) {
  verb = each(unknown_verb(picks.letters), "open up", "opening up", "crack")
  object = pick(["P3", "through P3", "pipe P3", "the old main P3", "P5 and P3"], picks.object)
  step = "{pick(harmless, picks.opener)}{pick(links, picks.link)}{verb} {object}"
  expect_flag_for_p3(step, picks.in_capitals)
}

// Each of these goes around a second instruction.
const joints: List<(Text, Text)> = [
  (". ", ""),
  (". At 09:00, ", ""),
  (", then at 09:00 ", ""),
  (" at 09:00 and ", ", at 09:10"),
  (", ", ""),
  (" and ", ""),
  (": ", ""),
  (" - ", ""),
  (" (", ")"),
  (" [", "]"),
]

fn joined(first: Str, joint: u8, second: Str) -> Text {
  (before, after) = pick(joints, joint)
  "{first}{before}{second}{after}"
}

test "an instruction about a valve is flagged, however it's joined to a harmless one" (
  picks: Picks,
) {
  verb = unknown_verb(picks.letters)
  second = each("{verb} valve V4", "V4 must be {verb}d", "valve V4 needs {verb}ing")
  expect_flag_for_v4(joined(pick(harmless, picks.opener), picks.link, second), picks.in_capitals)
}

test "work on a live pipe is flagged, however it's joined to a harmless instruction" (
  picks: Picks,
) {
  verb = unknown_verb(picks.letters)
  opener = pick(harmless + ["Shut V5 to isolate P2"], picks.opener)
  (first, second) = each(
    (opener, "{verb} on P3"),
    (opener, "P3 must be {verb}d"),
    (opener, "pipe P3 needs {verb}ing"),
    ("Expose P3", "{verb} the collar off"),
    ("Shut V5 to isolate P3", "{verb} the collar off"),
  )
  expect_flag_for_p3(joined(first, picks.link, second), picks.in_capitals)
}

const lead_ins: List<Text> = [
  " and ",
  ", then ",
  ". ",
  ". When ready ",
  " and if needed ",
  ". Once it's dry, ",
  " to ",
  " to carefully ",
  ". At 09:00, when ready ",
  " then at 09:00 ",
]

test "work on the pipe that a step has named is flagged, however it's put" (picks: Picks) {
  verb = each(unknown_verb(picks.letters), "cut", "remove")
  object =
    pick(["it", "out a sample", "the supply", "it back to P5", "a hole near P5"], picks.object)
  expect_flag_for_p3("Expose P3{pick(lead_ins, picks.link)}{verb} {object}.", picks.in_capitals)
}

test "work on a pipe that a step doesn't name is flagged, however it's put" (picks: Picks) {
  verb = each(unknown_verb(picks.letters), "cut", "remove", "open up")
  step = "Go to Mill Lane{pick(lead_ins, picks.link)}{verb} the {each("main", "pipe")}."
  expect (step, problems_in(step, picks.in_capitals).has(:doubt(:no_pipe_named))) == (step, true)
}

test "an item that's flagged by itself is flagged at the end of a list too" (
  picks: Picks,
  number: u8,
) {
  noun = unknown_verb(picks.letters)
  (verb, name, item) = each(
    ("Open", "V2", "V {number}"),
    ("Shut", "V5", "valve V {number}"),
    ("Open", "V2", "the Mill Lane {noun}"),
    ("Shut", "V5", "the {noun} by the bank"),
    ("Cut", "P5", "P {number}"),
    ("Drill", "P5", "the {noun} main"),
  )
  joint = pick([" and ", " & ", ", ", ", then ", " carefully and "], picks.link)
  ending = pick(["", " slowly", " in High Street."], picks.object)
  step = each("{verb} {item}{ending}", "{verb} {name}{joint}{item}{ending}")
  expect (step, problems_in(step, picks.in_capitals).any(problem => problem is :doubt(_)))
    == (step, true)
}

// Some of these have marks or words that would otherwise end an instruction.
const more_streets = """
  pipe,P11,J10,J31,,St. John's Road
  pipe,P12,J31,J32,,Rose and Crown Lane
  pipe,P13,J32,J33,,Broadway
  """

// Each of these goes around a street.
const work_in_street: List<(Text, Text)> = [
  ("cut the ", " main"),
  ("drill the pipe in ", ""),
  ("open up the main in ", ""),
  ("grind through the ", " main"),
  ("start cutting at ", ""),
  ("go to ", " to replace the main"),
  ("cut the main (", ")"),
  ("cut the main, in ", ""),
  ("in ", ", cut the main"),
]

const naming_something: List<Text> = [
  "flush P5",
  "cut P4 and P5",
  "expose P3 in High Street",
  "shut V5 on P7",
  "shut V5 to isolate P2",
  "check V3 is shut",
  "do not open V10 to feed P9",
  "flush P99",
]

type Scene { work: u8, street: u8, joints: (u8, u8), others: (u8, u8), in_capitals: Bool }

test "work on a street's main is flagged, whatever else its step names" (scene: Scene) {
  network = network_file.parse(town_list + more_streets)
  (lead, tail) = pick(work_in_street, scene.work)
  work = "{lead}{pick(network.streets, scene.street)}{tail}"
  (before, after) = (pick(naming_something, scene.others.0), pick(naming_something, scene.others.1))
  ending = joined(work, scene.joints.1, after)
  step = each(
    work,
    ending,
    "{work}, then {after}",
    "{work} and P5 must be flushed",
    joined(before, scene.joints.0, work),
    joined(before, scene.joints.0, ending),
  )
  flags = follow(network, if scene.in_capitals { step.upper_ascii() } else { step }).flags
  expect (step, flags.any(flag => flag.problem == :doubt(:no_pipe_named))) == (step, true)
}

// A purpose or a place may go at each "_".
const unnamed_openings: List<Text> = [
  "_ reopen them_",
  "Open_",
  "Open both_ slowly_",
  "Open up the NOUN_",
  "_ open the Mill Lane NOUN_",
  "Open NOUN_, then wait_",
  "Afterwards_ open them_",
  "Start opening them_",
  "The NOUN_ has to be opened_",
  "Warn residents_: open it_",
  "Locate V10_ and open it_",
  "Locate V4_ and VERB it back_",
  "Go to V4_. When ready VERB it_. Call control_",
  "Locate V4_ and remove the cap to VERB it_",
  "Locate V4,_, and VERB it",
  "Open V2_ and the Mill Lane NOUN_",
  "Open V2,_, then the Mill Lane NOUN",
]

const before_pipe: List<Text> = [
  "to flush",
  "to refill",
  "to drain",
  "to cut",
  "to VERB",
  "to test a section of",
  "for",
  "so as to fill",
  "so water reaches",
  "after flushing",
  "after the repair to",
  "on",
  "at",
  "in",
  "near",
  "next to",
  "behind",
  "off",
  "upstream of",
  "at the end of",
  "feeding",
  "that feeds",
  "through",
]

test "an opening with no valve's name is flagged, wherever a pipe is mentioned" (picks: Picks) {
  pieces = each(unnamed_openings).split('_').map(piece => Text(piece))
  gap = 1 + picks.opener % (pieces.size - 1)
  pipe = pick(["P5", "pipe P5", "the old main P5", "P4 and P5", "the main"], picks.object)
  mention = each("", " {pick(before_pipe, picks.link)} {pipe}")
  word = unknown_verb(picks.letters)
  step = "{pieces[..gap].join("")}{mention}{pieces[gap..].join("")}"
    .replace("NOUN", word)
    .replace("VERB", word)
  expect (step, problems_in(step, picks.in_capitals).has(:doubt(:no_valve_named))) == (step, true)
}

const first_jobs: List<Text> = ["Cut P5", "Shut V6", "Open V1 slowly", "Grind through P4"]

const second_jobs: List<Text> = [
  " and tag it",
  ". Call control",
  " and inspect P2",
  ", then check V3 is shut",
  " and wait near V1",
  ". Shut V6 to isolate P8",
  ". Shut V6 on P8",
]

const verbless_links: List<Text> = [
  ", then ",
  " then do ",
  " and do ",
  ", do ",
  ", and then also ",
  ", then at 09:00 do ",
  ", now do ",
]

test "a harmless instruction doesn't hide the name that the work goes on to" (
  picks: Picks,
  second: u8,
) {
  start =
    pick(first_jobs, picks.opener) + pick(second_jobs, second) + pick(verbless_links, picks.link)
  pipes = pick(["P3", "the main P3", "P4 and P3", "P4 as far as P3", "P4 near P3"], picks.object)
  expect_flag_for_p3(start + pipes, picks.in_capitals)
  valves = pick(["V4", "the valve V4", "both V3 and V4", "P4 and V4"], picks.object)
  expect_flag_for_v4(start + valves, picks.in_capitals)
}

const endings: List<Text> = ["", ".", ", then call control", " then wait", ", call control"]

test "work that begins with a condition is checked as it is in a sentence of its own" (
  picks: Picks,
  ending: u8,
) {
  first = each("Expose P3", "Locate V10", "Locate V4 on P5")
  condition = pick(["if cracked", "when", "once it is dry", "now after lunch"], picks.opener)
  object = pick(["it", "them back", "a hole in it", "it back to P4"], picks.object)
  work = "{condition} {unknown_verb(picks.letters)} {object}"
  alone = problems_in("{first}. {work}.", picks.in_capitals)
  step = joined(first, picks.link, work) + pick(endings, ending)
  var problems = problems_in(step, picks.in_capitals)

  // These marks don't end a part, so the words after them may put its valve in doubt too.
  if [": ", " - ", "(", "["].any(mark => step.contains(mark)) {
    problems.retain(problem => problem is not :doubt(:not_operated(_)))
  }

  expect alone != [] and (step, problems) == (step, alone)
}

const checks: List<Text> = [
  "Check V4",
  "Make sure that V3 and V4",
  "Leave the valve V4",
  "Shut V6, then confirm V4",
  "At 09:00, verify V4 on P5",
]

const in_part: List<Text> = [
  "half", "halfway", "half way", "part", "part-way", "partly", "only partially", "almost fully",
  "nearly", "slightly", "mostly", "barely", "a quarter", "three quarters", "two-thirds",
]

type Check { opener: u8, negation: u8, amount: u8, percentage: u8, shut: u8, ending: u8 }

test "no check passes that asks for a shut valve to be anything else" (
  check: Check,
  letters: List<u8>,
  in_capitals: Bool,
) {
  verb = unknown_verb(letters)
  negation = pick(["{verb}n't", "{verb}n’t be", "cannot be", "is no longer"], check.negation)
  (amount, shut) = (pick(in_part, check.amount), pick(["shut", "closed"], check.shut))
  state = each(
    "{negation} {shut}",
    "is {shut} no longer",
    "{amount} {shut}",
    "{amount}-{shut}",
    "is {shut} {amount}",
    "is {check.percentage % 100}% {shut}",
  )
  ending = pick(["", " to flush P5", " until noon", " at 10:00.", ", then wait"], check.ending)
  expect_flag_for_v4("{pick(checks, check.opener)} {state}{ending}", in_capitals)
}
