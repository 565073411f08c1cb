import ./network_file
import ./procedure { follow }
import ./samples { town, town_list }

const example = town()

fn checklist_of(text: Str) -> Text { write(example, follow(example, text), "job.txt") }

test "a finished procedure" {
  expect checklist_of("# Burst\n1. Shut V2 and V3.\n\nCut P3.\n# Reopening\nOpen V3 and V2.") == """
    WATER MAIN SHUTDOWN CHECKLIST
    Procedure: job.txt

    AFFECTED STREETS
      [ ] High Street (part): off at step 1, back at step 3

    STEPS

      Burst
      [ ]  1. Shut V2 and V3.
              - V2: High Street, outside the bank
              - V3: High Street at Mill Lane
              - Without supply: High Street (part)
      [ ]  2. Cut P3.

      Reopening
      [ ]  3. Open V3 and V2.
              - V3: High Street at Mill Lane
              - V2: High Street, outside the bank
              - Supply back: High Street

    VALVES LEFT OUT OF NORMAL POSITION
      None

    """
}

test "an unsafe procedure says so at the top, and at each step" {
  expect checklist_of("Shut V6 and V44\nCut P4") == """
    WATER MAIN SHUTDOWN CHECKLIST
    Procedure: job.txt

    !! DO NOT ISSUE. Flagged steps: 1, 2.
    !! 1 valve is left out of normal position. See the last section.

    AFFECTED STREETS
      [ ] School Street: off at step 1, STILL OFF at the end
      [ ] Orchard Way: off at step 1, STILL OFF at the end

    STEPS
      [ ]  1. Shut V6 and V44
              !! "V44" isn't a listed valve or pipe, so it doesn't count.
              - V6: Mill Lane at School Street
              - Without supply: School Street, Orchard Way
      [ ]  2. Cut P4
              !! P4 is still live, fed through V3, V2, V1 from Hilltop
                 Reservoir.

    VALVES LEFT OUT OF NORMAL POSITION
      V6 shut, normally open: Mill Lane at School Street

    """
}

test "a street has its own line, even after one whose name starts with its own" {
  network = network_file.parse(town_list.replace("J14,,School Street", "J14,,Mill Lane East"))
  sheet = write(network, follow(network, "Shut V6.\nShut V3 and V4."), "job")
  expect sheet.cut_text("\nSTEPS").0.cut_text("AFFECTED STREETS\n").1 == """
      [ ] Mill Lane East: off at step 1, STILL OFF at the end
      [ ] Orchard Way: off at step 1, STILL OFF at the end
      [ ] Mill Lane: off at step 2, STILL OFF at the end
      [ ] Weir Close: off at step 2, STILL OFF at the end

    """
}

test "any text fits the page, and sends the printer no control characters" (text: Text) {
  for row in checklist_of("{text}\n{"wait ".repeat(40)}\x1b").lines() {
    expect tui.display_width(row) <= page_columns and row.bytes.all(byte => byte >= ' ')
  }
}

// The claims stop at the paragraphs, so this is what shows that each one gets onto the page.
test "wrapping a paragraph loses nothing but spaces" (pieces: List<(Text, u8)>, indent: u8) {
  text = pieces.map(((piece, times)) => piece.repeat(times % 30)).join(" ")
  label = "{" ".repeat(indent % 16)}!! "
  visible = "{label}{text}".chars
    .filter(c => c is not ' ' | '\t')
    .map(c => if c.is_unsafe_to_print() { '\u{fffd}' } else { c })
  rows = Paragraph { label, text: "{text}." }.wrapped()
  expect rows.chars.filter(c => c is not ' ' | '\n') == visible + ['.']
  expect rows.lines()[1..].all(row => row.is_blank() or row.starts_with(" ".repeat(label.size)))
}

test "a valve with no place, and a long route, are worded too" {
  chain = List.filled_by(6, at => "valve,V{at},J{at},J{at + 1},open,\n").join("")
  network = network_file.parse(
    "kind,name,from,to,normal,street\nsource,Tower,J0,,,\n{chain}pipe,P1,J6,J7,,"
  )
  sheet = write(network, follow(network, "Cut P1\nShut V0\nIsolate V1\nShut V2. Or not."), "job")
  expect sheet.cut_text("STEPS\n").1 == """
      [ ]  1. Cut P1
              !! P1 is still live, fed through V5, V4, V3, V2 and 2 more from
                 Tower.
      [ ]  2. Shut V0
              - Without supply: Along P1
      [ ]  3. Isolate V1
              !! V1 doesn't count as operated. Write "Shut V1" or "Open V1".
      [ ]  4. Shut V2. Or not.
              !! V2 doesn't count as operated, because the step says "Or".

    VALVES LEFT OUT OF NORMAL POSITION
      V0 shut, normally open

    """
}
