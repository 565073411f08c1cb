// The sheet that the field crew takes with them, as plain text.
import printf
import extra/tui { Run }
import ./interruptions { Change }
import ./network { Network }
import ./procedure { Procedure }
import ./wording

pub const title = "WATER MAIN SHUTDOWN CHECKLIST"

const page_columns = 76

type Sheet { network: read Network, procedure: read Procedure, text: Text = "" }

pub fn write(network: Network, procedure: Procedure, file_name: Str) -> Text {
  changes = interruptions.changes(network, procedure.entries)
  var sheet = Sheet { network, procedure }
  sheet.add("", title)
  sheet.add("Procedure: ", file_name)
  sheet.add_warnings()
  sheet.add_streets(changes)
  sheet.add_heading("STEPS")
  for line in 0..procedure.lines.size { sheet.add_line(line, changes) }
  sheet.add_valves_left_out()
  sheet.text
}

// Wraps a paragraph to the page, with its later rows lined up after the label.
fn Sheet.add(edit self, label: Str, paragraph: Str) {
  safe = printf.replace_control_chars(paragraph.replace("\t", " "))
  for at, runs in tui.wrap([Run { text: safe }], page_columns - label.size) {
    margin = if at == 0 { Text(label) } else { " ".repeat(label.size) }
    @text.add("{margin}{runs.map(run => run.text).join("").trim_end()}\n")
  }
}

fn Sheet.add_heading(edit self, heading: Str) { @text.add("\n{heading}\n") }

fn step_number(procedure: Procedure, line: Size) -> Size {
  :step(number) = procedure.lines[line].kind else panic("only a step has actions")
  number
}

fn Sheet.add_warnings(edit self) {
  var flagged = @procedure.flags.map(flag => "{step_number(@procedure, flag.line)}")
  flagged.dedup()
  if flagged.size > 0 or @procedure.left_out.size > 0 { @text.add("\n") }
  if flagged.size > 0 {
    @add("!! ", "DO NOT ISSUE. Flagged steps: {flagged.join(", ")}.")
  }

  if @procedure.left_out.size > 0 {
    valves = @procedure.left_out.size.with_noun("valve is", "valves are")
    @add("!! ", "{valves} left out of normal position. See the last section.")
  }
}

fn Sheet.add_streets(edit self, changes: [Change]) {
  @add_heading("AFFECTED STREETS")
  streets = interruptions.summarize(changes)
  if streets.is_empty() { @add("  ", "None") }
  for _, street in streets {
    name = wording.outage(@network, street.worst)
    ending = if street.restored_line is some(line) {
      "back at step {step_number(@procedure, line)}"
    } else {
      "STILL OFF at the end"
    }

    @add("  [ ] ", "{name}: off at step {step_number(@procedure, street.first_line)}, {ending}")
  }
}

fn Sheet.add_line(edit self, at: Size, changes: [Change]) {
  line = @procedure.lines[at]
  match line.kind {
    :blank => {}
    :heading => {
      @text.add("\n")
      @add("  ", line.body)
    }
    :step(number) => {
      label = "  [ ] {"{number}".pad_start(2)}. "
      @add(label, line.body)
      margin = " ".repeat(label.size)
      for flag in @procedure.flags {
        if flag.line == at { @add("{margin}!! ", wording.problem(@network, flag.problem)) }
      }

      for note in @places(at) + @effects(at, changes) { @add("{margin}- ", note) }
    }
  }
}

// Where to find each valve that the line operates.
fn Sheet.places(self, line: Size) -> List<Text> {
  @procedure.entries.filter_map(entry => {
    if entry.line != line { return none }
    :move(at, _) = entry.action else return none
    valve = @network.valves[at]
    if valve.place.is_empty() { none } else { "{valve.name}: {valve.place}" }
  })
}

// How the line leaves each street whose supply it changes.
fn Sheet.effects(self, line: Size, changes: [Change]) -> List<Text> {
  var latest = Map<Size, Change>()
  for change in changes {
    if change.line == line { latest[change.street] = change }
  }

  lost = latest.filter_map((_, change) => wording.outage(@network, try change.outage))
  back = latest.values()
    .filter(change => change.outage is none)
    .map(change => @network.streets[change.street])
  var notes = List<Text>()
  if not lost.is_empty() { notes.push("Without supply: {lost.join(", ")}") }
  if not back.is_empty() { notes.push("Supply back: {back.join(", ")}") }
  notes
}

fn Sheet.add_valves_left_out(edit self) {
  @add_heading("VALVES LEFT OUT OF NORMAL POSITION")
  if @procedure.left_out.is_empty() { @add("  ", "None") }
  for at in @procedure.left_out {
    valve = @network.valves[at]
    place = if valve.place.is_empty() { "" } else { ": {valve.place}" }
    @add("  ", "{wording.moved_valve(@network, at)}, normally {valve.normal.name}{place}")
  }
}
