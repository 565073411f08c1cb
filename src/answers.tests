// What the program makes of some steps on the example network, in forms that a test can compare.
import ./checklist
import ./interruptions
import ./procedure { follow }
import ./samples { example }
import ./wording

// Returns each flag after its line's number.
pub fn flags_of(text: Str) -> List<Text> {
  procedure = follow(example, text)
  procedure.flags.map(
    flag => "{flag.line + 1}: {wording.problem(example, procedure.lines, flag.problem)}"
  )
}

// These steps follow "Shut V3 and V4.", so P5 is dry, and High Street and Church Road are live.
pub fn flags_after_isolating(step: Str) -> List<Text> { flags_of("Shut V3 and V4.\n{step}") }

pub fn flagged_steps(text: Str) -> List<Int> {
  var steps = follow(example, text).flags.map(flag => flag.line + 1)
  steps.dedup()
  steps
}

pub fn left_out_of(text: Str) -> List<Text> {
  follow(example, text).left_out.map(valve => example.valves[valve].name)
}

pub fn left_open_of(text: Str) -> List<Text> {
  follow(example, text).left_open.map(open => example.pipes[open.pipe].name)
}

// Returns each affected street, with the lines on which it goes off and comes back, counted from 0.
pub fn affected(text: Str) -> List<(Text, Size, Size?)> {
  interruptions.summarize(interruptions.changes(example, follow(example, text).entries)).map(
    (_, street) => (wording.outage(example, street.worst), street.first_line, street.restored_line)
  )
}

pub fn checklist_of(text: Str) -> Text {
  checklist.write(example, follow(example, text), "job.txt")
}

// Returns the items of the checklist between two headings, each joined up again on one line.
pub fn items_between(sheet: Str, heading: Str, next: Str, from_row: Size = 0) -> List<Text> {
  body = (sheet.cut_text(heading).1 else panic("there's no {heading}")).cut_text(next).0
  body.split_text("[ ]").list()[1..].map(item => {
    rows = item.lines()[from_row..].map(row => row.trim())
    rows.filter(row => not row.is_empty()).join(" ")
  })
}

// Returns the rows below each step.
pub fn notes_of(text: Str) -> List<Text> {
  items_between(checklist_of(text), "\nSTEPS", "\nVALVES", from_row: 1)
}

pub const p5_is_cut = "Shut V3 and V4.\nCut P5."

pub const p3_is_live = "P3 is still live, fed through V2, V1 from Hilltop Reservoir."

// As it is once V3 is shut.
pub const p5_is_live = "P5 is still live, fed through V4, V5, V1 from Hilltop Reservoir."

pub const name_the_valve = "Name the valve. Nothing counts as operated without its name."

pub fn not_operated(valve: Str) -> Text {
  "{valve} doesn't count as operated. Write \"Shut {valve}\" or \"Open {valve}\"."
}
