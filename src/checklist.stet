// The sheet that the field crew takes with them, as plain text.
import printf
import extra/tui { Run }
import ./flags { Flag }
import ./interruptions { Change, Interruption, records_loss }
import ./isolation { Isolation }
import ./lines { Line }
import ./network { Network }
import ./positions { positions_after }
import ./procedure { Procedure }
import ./reminders { Reminders }
import ./situation { has_lost_supply }
import ./wording

pub const title = "WATER MAIN SHUTDOWN CHECKLIST"

const page_columns = 76

pub data Paragraph { label: Text = "", text: Text, follows_gap: Bool = false }

// All that's found about the whole procedure. Each kind of note picks out its own line's share.
type Sheet {
  network: read Network,
  procedure: read Procedure,
  changes: List<Change>,
  reminders: List<Reminders>,
  isolations: List<Isolation>,
}

pub fn write(network: Network, procedure: Procedure, file_name: Str) -> Text {
  // The claims on `contents` are about paragraphs. This repeats the body to tie them to the page,
  // so that an edit here can't drop one.
  claim result
    == contents(network, procedure, file_name).map(paragraph => paragraph.wrapped()).join("")

  contents(network, procedure, file_name).map(paragraph => paragraph.wrapped()).join("")
}

spec fn has_item(paragraphs: [Paragraph], label: [u8], start: [u8]) -> Bool {
  any paragraph in paragraphs {
    paragraph.label.bytes.ends_with(label) and paragraph.text.bytes.starts_with(start)
  }
}

spec fn has_flag(paragraphs: [Paragraph], network: Network, lines: [Line], flag: Flag) -> Bool {
  any paragraph in paragraphs {
    paragraph.label.bytes.ends_with("!! ")
      and paragraph.text == wording.problem(network, lines, flag.problem)
  }
}

spec fn has_line(paragraphs: [Paragraph], line: Line) -> Bool {
  line.kind is :blank or any paragraph in paragraphs { paragraph.text == line.body }
}

// The street's name has to end where the line's does, so Mill Lane East can't stand for Mill Lane.
spec fn is_line_of(paragraph: Paragraph, network: Network, street: Int) -> Bool {
  0 <= street < network.streets.size
    and paragraph.label == "  [ ] "
    and (paragraph.text.bytes.starts_with(network.streets[street] + ": off at step ")
      or paragraph.text.bytes.starts_with(network.streets[street] + " (part): off at step "))
}

spec fn has_street(paragraphs: [Paragraph], network: Network, street: Int) -> Bool {
  any paragraph in paragraphs { is_line_of(paragraph, network, street) }
}

spec fn marks_live(note: [u8], network: Network, pipes: [Size]) -> Bool {
  (every pipe in pipes { pipe < network.pipes.size })
    and note
      == "LIVE, do not open up: ".bytes + pipes.map(pipe => network.pipes[pipe].name).join(", ")
}

spec fn has_live_note(paragraphs: [Paragraph], network: Network, pipes: [Size]) -> Bool {
  pipes.size == 0 or any paragraph in paragraphs {
    paragraph.label.bytes.ends_with("- ") and marks_live(paragraph.text, network, pipes)
  }
}

spec fn has_valve(paragraphs: [Paragraph], network: Network, at: Size) -> Bool {
  at < network.valves.size
    and has_item(
      paragraphs,
      "  ",
      network.valves[at].name
        + if network.valves[at].normal == :open {
          " shut, normally open"
        } else {
          " open, normally shut"
        },
    )
}

fn contents(network: Network, procedure: Procedure, file_name: Str) -> List<Paragraph> {
  claim every line in procedure.lines { has_line(result, line) }
  claim every flag in procedure.flags { has_flag(result, network, procedure.lines, flag) }
  claim if procedure.flags.size > 0 { has_item(result, "!! ", "DO NOT ISSUE") }
  claim every valve in procedure.left_out { has_valve(result, network, valve) }
  claim every at, line in procedure.lines {
    if line.kind is :step(_) {
      has_live_note(result, network, reminders.find(network, procedure.lines)[at].live_pipes)
    }
  }

  claim every done in 0..=procedure.entries.size {
    every street in 0..network.streets.size {
      if has_lost_supply(network, positions_after(network, procedure.entries[..done]), street) {
        has_street(result, network, street)
      }
    }
  }

  sheet = Sheet {
    network,
    procedure,
    changes: interruptions.changes(network, procedure.entries),
    reminders: reminders.find(network, procedure.lines),
    isolations: isolation.find(network, procedure.entries),
  }

  [Paragraph { text: title }, Paragraph { label: "Procedure: ", text: file_name }]
    + sheet.warnings()
    + section("AFFECTED STREETS", sheet.streets())
    + [heading("STEPS")]
    + sheet.steps()
    + section("VALVES LEFT OUT OF NORMAL POSITION", sheet.valves_left_out())
}

// Wraps it to the page, with its later rows lined up after the label.
fn Paragraph.wrapped(self) -> Text {
  var rows = if @follows_gap { "\n" } else { "" }
  safe = printf.replace_control_chars(@text.replace("\t", " "))
  for at, runs in tui.wrap([Run { text: safe }], page_columns - @label.size) {
    margin = if at == 0 { copy @label } else { " ".repeat(@label.size) }
    rows.add("{margin}{runs.map(run => run.text).join("").trim_end()}\n")
  }

  rows
}

fn heading(text: Str) -> Paragraph { Paragraph { text, follows_gap: true } }

fn section(name: Str, take items: List<Paragraph>) -> List<Paragraph> {
  [heading(name)] + if items.is_empty() { [Paragraph { label: "  ", text: "None" }] } else { items }
}

fn Sheet.warnings(self) -> List<Paragraph> {
  claim if @procedure.flags.size > 0 { has_item(result, "!! ", "DO NOT ISSUE") }
  claim every flag in @procedure.flags {
    flag.line < @procedure.lines.size and @procedure.lines[flag.line].kind is :step(_)
  }

  var flagged = List<Text>()
  for flag in @procedure.flags { flagged.push("{@procedure.lines[flag.line].step_number()}") }
  flagged.dedup()
  var warnings = List<Paragraph>()
  if flagged.size > 0 {
    text = "DO NOT ISSUE. Flagged steps: {flagged.join(", ")}."
    warnings.push(Paragraph { label: "!! ", text, follows_gap: true })
  }

  if @procedure.left_out.size > 0 {
    valves = @procedure.left_out.size.with_noun("valve is", "valves are")
    text = "{valves} left out of normal position. See the last section."
    warnings.push(Paragraph { label: "!! ", text, follows_gap: flagged.is_empty() })
  }

  if @procedure.left_open.size > 0 {
    pipes = @procedure.left_open.map(open => @network.pipes[open.pipe].name)
    text = "Left open at the end: {pipes.join(", ")}."
    warnings.push(Paragraph { label: "!! ", text, follows_gap: warnings.is_empty() })
  }

  warnings
}

fn Sheet.streets(self) -> List<Paragraph> {
  claim every change in @changes {
    if change.outage is not none { has_street(result, @network, change.street) }
  }

  // Nor can two streets share a line, whatever their names are.
  claim result.size == interruptions.summarize(@changes).size

  var streets = List<Paragraph>()
  for _, street in interruptions.summarize(@changes) { streets.push(@street(street)) }
  streets
}

fn Sheet.street(self, street: Interruption) -> Paragraph {
  claim is_line_of(result, @network, street.worst.street)

  name = wording.outage(@network, street.worst)
  ending = if street.restored_line is some(line) {
    "back at step {@procedure.lines[line].step_number()}"
  } else {
    "STILL OFF at the end"
  }

  Paragraph {
    label: "  [ ] ",
    text: "{name}: off at step {@procedure.lines[street.first_line].step_number()}, {ending}",
  }
}

fn Sheet.steps(self) -> List<Paragraph> {
  claim every line in @procedure.lines { has_line(result, line) }
  claim every flag in @procedure.flags {
    if flag.line < @procedure.lines.size and @procedure.lines[flag.line].kind is :step(_) {
      has_flag(result, @network, @procedure.lines, flag)
    }
  }

  claim every at, line in @procedure.lines {
    if line.kind is :step(_) {
      at < @reminders.size and has_live_note(result, @network, @reminders[at].live_pipes)
    }
  }

  var steps = List<Paragraph>()
  for at, line in @procedure.lines {
    match line.kind {
      :blank => {}
      :heading => steps.push(Paragraph { label: "  ", text: line.body, follows_gap: true })
      :step(number) => steps.append(@step(at, number))
    }
  }

  steps
}

// The step, with its flags and notes below it.
fn Sheet.step(self, at: Size, number: Size) -> List<Paragraph> {
  claim at < @procedure.lines.size
    and result.size > 0
    and result[0].text == @procedure.lines[at].body
  claim every flag in @procedure.flags {
    if flag.line == at { has_flag(result, @network, @procedure.lines, flag) }
  }

  claim at < @reminders.size and has_live_note(result, @network, @reminders[at].live_pipes)

  label = "  [ ] {"{number}".pad_start(2)}. "
  margin = " ".repeat(label.size)
  var step: List<Paragraph> = [Paragraph { label, text: @procedure.lines[at].body }]
  for done, flag in @procedure.flags {
    invariant every earlier in @procedure.flags[..done] {
      if earlier.line == at { has_flag(step, @network, @procedure.lines, earlier) }
    }

    if flag.line != at { continue }
    step.push(Paragraph {
      label: "{margin}!! ",
      text: wording.problem(@network, @procedure.lines, flag.problem),
    })

    prove step[step.size - 1].label.ends_with("!! ")
      and has_flag(step, @network, @procedure.lines, flag)
  }

  notes = @place_notes(at) + @supply_notes(at) + @reminder_notes(at) + @isolation_notes(at)
  step + notes.map(text => Paragraph { label: "{margin}- ", text })
}

// Where to find each valve that the line operates.
fn Sheet.place_notes(self, line: Size) -> List<Text> {
  @procedure.entries.filter_map(entry => {
    if entry.line != line { return none }
    :move(at, _) = entry.action else return none
    valve = @network.valves[at]
    if valve.place.is_empty() { none } else { "{valve.name}: {valve.place}" }
  })
}

// How the line leaves each street whose supply it changes.
fn Sheet.supply_notes(self, line: Size) -> List<Text> {
  var latest = Map<Size, Change>()
  for change in @changes {
    if change.line == line { latest[change.street] = change }
  }

  lost = latest.filter_map((_, change) => wording.outage(@network, try change.outage))
  back = latest.values()
    .filter(change => change.outage is none)
    .map(change => @network.streets[change.street])
  listing("Without supply", lost) + listing("Supply back", back)
}

fn Sheet.reminder_notes(self, line: Size) -> List<Text> {
  claim line < @reminders.size
  claim if @reminders[line].live_pipes.size > 0 {
    result.size > 0 and marks_live(result[0], @network, @reminders[line].live_pipes)
  }

  reminded = @reminders[line]
  listing("LIVE, do not open up", reminded.live_pipes.map(pipe => @network.pipes[pipe].name))
    + listing("Stays shut", reminded.shut_valves.map(valve => @network.valves[valve].name))
    + listing("Stays open", reminded.open_valves.map(valve => @network.valves[valve].name))
}

// What each pipe that the line opens up relies on.
fn Sheet.isolation_notes(self, line: Size) -> List<Text> {
  @isolations.filter_map(found => {
    if found.line != line { return none }
    valves = found.valves.map(valve => @network.valves[valve].name)
    "{@network.pipes[found.pipe].name} isolated by: {valves.join(", ")}"
  })
}

// Returns a note with the names, or no note if there are none.
fn listing(lead: Str, names: [Text]) -> List<Text> {
  if names.is_empty() { [] } else { ["{lead}: {names.join(", ")}"] }
}

fn Sheet.valves_left_out(self) -> List<Paragraph> {
  claim every valve in @procedure.left_out { has_valve(result, @network, valve) }

  var valves = List<Paragraph>()
  for at in @procedure.left_out {
    valve = @network.valves[at]
    place = if valve.place.is_empty() { "" } else { ": {valve.place}" }
    text = "{wording.moved_valve(@network, at)}, normally {valve.normal.name}{place}"
    valves.push(Paragraph { label: "  ", text })
  }

  valves
}
