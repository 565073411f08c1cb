import ./procedure { follow }
import ./samples { town }

const example = town()

fn checklist_of(text: Str) -> Text { write(example, follow(example, text), "job.txt") }

test "a finished procedure" {
  expect checklist_of("# Burst\n1. Shut V2 and V3.\n\nCut P3.\n# Reopening\nOpen V3 and V2.") == """
    WATER MAIN SHUTDOWN CHECKLIST
    Procedure: job.txt

    AFFECTED STREETS
      [ ] High Street (part): off at step 1, back at step 3

    STEPS

      Burst
      [ ]  1. Shut V2 and V3.
              - V2: High Street, outside the bank
              - V3: High Street at Mill Lane
              - Without supply: High Street (part)
      [ ]  2. Cut P3.

      Reopening
      [ ]  3. Open V3 and V2.
              - V3: High Street at Mill Lane
              - V2: High Street, outside the bank
              - Supply back: High Street

    VALVES LEFT OUT OF NORMAL POSITION
      None

    """
}

test "an unsafe procedure says so at the top, and at each step" {
  expect checklist_of("Shut V6 and V44\nCut P4") == """
    WATER MAIN SHUTDOWN CHECKLIST
    Procedure: job.txt

    !! DO NOT ISSUE. Flagged steps: 1, 2.
    !! 1 valve is left out of normal position. See the last section.

    AFFECTED STREETS
      [ ] School Street: off at step 1, STILL OFF at the end
      [ ] Orchard Way: off at step 1, STILL OFF at the end

    STEPS
      [ ]  1. Shut V6 and V44
              !! "V44" isn't a listed valve or pipe, so it doesn't count.
              - V6: Mill Lane at School Street
              - Without supply: School Street, Orchard Way
      [ ]  2. Cut P4
              !! P4 is still live, fed through V3, V2, V1 from Hilltop
                 Reservoir.

    VALVES LEFT OUT OF NORMAL POSITION
      V6 shut, normally open: Mill Lane at School Street

    """
}

test "any text fits the page, and sends the printer no control characters" (text: Text) {
  for row in checklist_of("{text}\n{"wait ".repeat(40)}\x1b").lines() {
    expect tui.display_width(row) <= page_columns and row.bytes.all(byte => byte >= ' ')
  }
}
