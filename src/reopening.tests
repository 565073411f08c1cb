import unicode
import ./answers { flags_of, left_open_of }
import ./network_file
import ./procedure { follow }
import ./reopening
import ./samples { example, example_steps, pick }

test "pipes are closed up, and then valves are put back in reverse order, in both directions" {
  procedure = follow(example, "Open V10\nShut V6, V1 and V3\nOpen V1\nShut V99\nCut P5 and P4")
  expect draft(example, procedure)
    == ["Close up P5.", "Close up P4.", "Open V3 slowly.", "Open V6 slowly.", "Shut V10."]
}

test "the example has no flags, and nor has its reopening" {
  drafted = reopening.draft(example, follow(example, example_steps))
  expect drafted
    == ["Close up P5.", "Open V4 slowly.", "Open V3 slowly.", "Open V6 slowly.", "Shut V10."]
  finished = "{example_steps}\n{drafted.join("\n")}"
  expect flags_of(finished) == [] and left_open_of(finished) == []
}

test "after the draft, every valve is normal and nothing new is flagged" (
  moves: List<(u8, Position)>,
) {
  steps = moves.map(((number, position)) => "{position.name} {pick(example.valves, number).name}")
  drafted = draft(example, follow(example, steps.join("\n")))
  finished = follow(example, (steps + drafted).join("\n"))
  expect finished.left_out == [] and finished.flags == [] and draft(example, finished) == []
}

fn one_valve(name: Str, normal: Position) -> Network {
  network_file.parse(
    "kind,name,from,to,normal,street\nsource,T,A,,,\nvalve,{name},A,B,{normal.name},\nsource,U,B,,,"
  )
}

test "a draft can be read back, whatever shape the valve's name has" {
  name = each("V1", "SV-104/a", "Ü7", "open1", "v1.2", "cut-2", "A_1")
  network = one_valve(name, :open)
  drafted = draft(network, follow(network, "Shut {name}"))
  finished = follow(network, "Shut {name}\n{drafted.join("\n")}")
  expect drafted.size == 1 and finished.left_out == [] and finished.flags == []
}

// The proof leaves out names that aren't in ASCII. Some of these letters change when case is
// folded.
const name_pieces = [
  "é", "ß", "İ", "ı", "ǅ", "ﬁ", "Σ", "ς", "水", "ʼ", "ᄀ", "ᅡ", "V", "7", ".", "-",
]

test "a draft can be read back, whatever letters the name has" (
  picks: List<u8>,
  letter: Char,
  normal: Position,
) {
  pieces = picks.map(number => pick(name_pieces, number)).join("")
  edge = if unicode.is_letter(letter) { letter } else { 'Ж' }
  name = "{edge}{pieces}1{edge}"
  network = one_valve(name, normal)
  text = "{normal.opposite().name} {name}"
  drafted = draft(network, follow(network, text))
  finished = follow(network, text + addition(text, drafted))
  expect drafted.size == 1 and finished.left_out == [] and finished.flags == []
}

// The proof leaves out a pipe's name that isn't in ASCII, too.
test "a pipe that's left open can be closed up, whatever its name is" (
  picks: List<u8>,
  letter: Char,
) {
  pieces = picks.map(number => pick(name_pieces, number)).join("")
  edge = if unicode.is_letter(letter) { letter } else { 'Ж' }
  name = each("{edge}{pieces}1{edge}", "up1", "cut-2", "valve.1")
  network = network_file.parse("kind,name,from,to,normal,street\nsource,T,A,,,\npipe,{name},A,B,,")
  text = "Cut {name}"
  before = follow(network, text)
  drafted = draft(network, before)
  finished = follow(network, text + addition(text, drafted))
  expect drafted == ["Close up {name}."]
  expect finished.left_open == [] and finished.flags == before.flags
}
