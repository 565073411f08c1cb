import ./answers { checklist_of, notes_of }
import ./network_file
import ./procedure { follow }
import ./samples { example, example_steps, town_list }

test "a finished procedure" {
  expect checklist_of(
    "# Burst\n1. Shut V2 and V3.\n\nCut P3.\n# Reopening\nClose up P3.\nOpen V3 and V2."
  ) == """
    WATER MAIN SHUTDOWN CHECKLIST
    Procedure: job.txt

    AFFECTED STREETS
      [ ] High Street (part): off at step 1, back at step 4

    STEPS

      Burst
      [ ]  1. Shut V2 and V3.
              - V2: High Street, outside the bank
              - V3: High Street at Mill Lane
              - Without supply: High Street (part)
      [ ]  2. Cut P3.
              - P3 isolated by: V2, V3

      Reopening
      [ ]  3. Close up P3.
      [ ]  4. Open V3 and V2.
              - V3: High Street at Mill Lane
              - V2: High Street, outside the bank
              - Supply back: High Street

    VALVES LEFT OUT OF NORMAL POSITION
      None

    """
}

test "an unsafe procedure says so at the top, and at each step" {
  expect checklist_of("Shut V6 and V44\nCut P4") == """
    WATER MAIN SHUTDOWN CHECKLIST
    Procedure: job.txt

    !! DO NOT ISSUE. Flagged steps: 1, 2.
    !! 1 valve is left out of normal position. See the last section.
    !! Left open at the end: P4.

    AFFECTED STREETS
      [ ] School Street: off at step 1, STILL OFF at the end
      [ ] Orchard Way: off at step 1, STILL OFF at the end

    STEPS
      [ ]  1. Shut V6 and V44
              !! "V44" isn't a listed valve or pipe, so it doesn't count.
              - V6: Mill Lane at School Street
              - Without supply: School Street, Orchard Way
      [ ]  2. Cut P4
              !! P4 is still live, fed through V3, V2, V1 from Hilltop
                 Reservoir.

    VALVES LEFT OUT OF NORMAL POSITION
      V6 shut, normally open: Mill Lane at School Street

    """
}

test "a street has its own line, even after one whose name starts with its own" {
  network = network_file.parse(town_list.replace("J14,,School Street", "J14,,Mill Lane East"))
  sheet = write(network, follow(network, "Shut V6.\nShut V3 and V4."), "job")
  expect sheet.cut_text("\nSTEPS").0.cut_text("AFFECTED STREETS\n").1 == """
      [ ] Mill Lane East: off at step 1, STILL OFF at the end
      [ ] Orchard Way: off at step 1, STILL OFF at the end
      [ ] Mill Lane: off at step 2, STILL OFF at the end
      [ ] Weir Close: off at step 2, STILL OFF at the end

    """
}

test "any text fits the page, and sends the printer no control characters" (text: Text) {
  for row in checklist_of("{text}\n{"wait ".repeat(40)}\x1b").lines() {
    expect tui.display_width(row) <= page_columns and row.bytes.all(byte => byte >= ' ')
  }
}

// The claims stop at the paragraphs, so this is what shows that each one gets onto the page.
test "wrapping a paragraph loses nothing but spaces" (pieces: List<(Text, u8)>, indent: u8) {
  text = pieces.map(((piece, times)) => piece.repeat(times % 30)).join(" ")
  label = "{" ".repeat(indent % 16)}!! "
  visible = "{label}{text}".chars
    .filter(c => c is not ' ' | '\t')
    .map(c => if c.is_unsafe_to_print() { '\u{fffd}' } else { c })
  rows = Paragraph { label, text: "{text}." }.wrapped()
  expect rows.chars.filter(c => c is not ' ' | '\n') == visible + ['.']
  expect rows.lines()[1..].all(row => row.is_blank() or row.starts_with(" ".repeat(label.size)))
}

test "a valve with no place, and a long route, are worded too" {
  chain = List.filled_by(6, at => "valve,V{at},J{at},J{at + 1},open,\n").join("")
  network = network_file.parse(
    "kind,name,from,to,normal,street\nsource,Tower,J0,,,\n{chain}pipe,P1,J6,J7,,"
  )
  sheet = write(network, follow(network, "Cut P1\nShut V0\nIsolate V1\nShut V2. Or not."), "job")
  expect sheet.cut_text("STEPS\n").1 == """
      [ ]  1. Cut P1
              !! P1 is still live, fed through V5, V4, V3, V2 and 2 more from
                 Tower.
      [ ]  2. Shut V0
              - Without supply: Along P1
      [ ]  3. Isolate V1
              !! V1 doesn't count as operated. Write "Shut V1" or "Open V1".
              - Stays open: V1
      [ ]  4. Shut V2. Or not.
              !! V2 doesn't count as operated, because the step says "Or".
              - Stays open: V2

    VALVES LEFT OUT OF NORMAL POSITION
      V0 shut, normally open

    """
}

test "a live pipe that a step doesn't open up is marked, and that's no flag" {
  text = "Flush P3 by cracking the flange.\nFlush p3 and P2, then sample P3."
  expect notes_of(text) == ["- LIVE, do not open up: P3", "- LIVE, do not open up: P3, P2"]
  expect follow(example, text).flags == []
}

test "a pipe that a step opens up has no note, wherever else the step names it" {
  expect notes_of("Cut P3.") == ["!! P3 is still live, fed through V2, V1 from Hilltop Reservoir."]
  step = each(
    "Flush P3, shut V2 and V3, then cut P3.",
    "Shut V2 and V3, cut P3, open V2, then flush P3.",
  )
  expect not checklist_of(step).contains("LIVE")
}

test "a pipe is judged after the valves that are operated before its name" {
  text = "Shut V3 to isolate P5.\nShut V4 to isolate P5.\nCut P5."
  expect follow(example, text).flags == []
    and notes_of(text) == [
      "- V3: High Street at Mill Lane - LIVE, do not open up: P5",
      "- V4: Mill Lane at Church Road - Without supply: Mill Lane, Weir Close, School Street, Orchard Way",
      "- P5 isolated by: V3, V4, V10",
    ]

  moves = "- V2: High Street, outside the bank - V3: High Street at Mill Lane"
    + " - Without supply: High Street (part)"
  expect notes_of("Flush P3, then shut V2 and V3.") == ["{moves} - LIVE, do not open up: P3"]
  expect notes_of("Shut V2 and V3, then flush P3.") == [moves]
}

test "pipes are in the order that they're first named, even if one was dry there" {
  expect notes_of("Shut V2 and V3.\nFlush P3 and P2, open V2, then flush P3.")[1]
    .ends_with("- Supply back: High Street - LIVE, do not open up: P3, P2")
}

test "a valve that a step names and never operates stays as it is" {
  text = "Shut V3 and V4.\nLeave V3 on.\nTag V2, V4 and V3.\nClose the V5 cover."
  expect follow(example, text).flags.map(flag => flag.line) == [3]
  expect notes_of(text)[1..] == [
    "- Stays shut: V3",
    "- Stays shut: V4, V3 - Stays open: V2",
    "!! V5 doesn't count as operated, because the step says \"cover\". Put a remark in a sentence of its own. - Stays open: V5",
  ]
  expect notes_of(each("Shut V3, then tag V3.", "Tag V3, then shut V3.", "Tag V3 and open V3."))
    == ["- V3: High Street at Mill Lane"]
}

test "the three notes are in order, and a heading has none" {
  expect notes_of("Tag v1 and v10, then flush p1 and tag V1.\n# P3 and V2")
    == ["- LIVE, do not open up: P1 - Stays shut: V10 - Stays open: V1 P3 and V2"]
}

fn warnings_of(text: Str) -> List<Text> {
  checklist_of(text).lines().filter(row => row.starts_with("!! ")).map(row => Text(row))
}

test "pipes that are left open are listed in the order that they became open, and that's no flag" {
  text = "Shut V3, V4 and V6.\nCut P5.\nDrill P4.\nRepair P5."
  expect follow(example, text).flags == []
    and warnings_of(text) == [
      "!! 3 valves are left out of normal position. See the last section.",
      "!! Left open at the end: P5, P4.",
    ]
}

test "a repair that's closed up and tested leaves no warning" {
  text = "Shut V3 and V4.\nCut P5 and fit a new section, then close up P5.\nPressure test P5.\n"
    + "Open V3 and V4.\nTest P5."
  expect warnings_of(text) == [] and notes_of(text)[4] == "- LIVE, do not open up: P5"
}

test "a check of a live pipe gets a cut's flag and keeps its note, and opens nothing up" {
  text = "Shut V3.\nConfirm P5 is isolated.\nShut V4.\nCheck that P4 and P5 are dry.\n"
    + "Make sure P3 is isolated."
  expect warnings_of(text) == [
    "!! DO NOT ISSUE. Flagged steps: 2, 5.",
    "!! 2 valves are left out of normal position. See the last section.",
  ]
  expect notes_of(text)[1]
    == "!! P5 is still live, fed through V4, V5, V1 from Hilltop Reservoir. - LIVE, do not open up: P5"
}

test "a cut lists the valves that it relies on, whether or not a step names them" {
  (shutting, valves) = each(
    ("Shut V4, V3 and V1.", "V3, V4, V10"),
    ("Shut V3, V4 and V6.", "V3, V4, V6"),
    ("Shut V1 and V2.", "V1, V10"),
  )
  expect notes_of("{shutting}\nCut P5.")[1] == "- P5 isolated by: {valves}"
  expect notes_of("Shut V3.\nCut P5.")[1]
    == "!! P5 is still live, fed through V4, V5, V1 from Hilltop Reservoir."
}

test "a cut doesn't rely on a washout, which no water could come through" {
  network = network_file.parse(town_list + "valve,WO1,J10,J30,shut,Weir Close\n")
  sheet = write(network, follow(network, "Shut V4, V3 and V1.\nCut P5."), "job")
  expect sheet.contains("- P5 isolated by: V3, V4, V10\n")
}

test "each pipe is judged where the step first opens it up, below the other notes" {
  notes = notes_of("Shut V3 and V4.\nCut P5, shut V6, drill P4 and P5, then tag V1.")
  expect notes[1].ends_with(
    "- Stays open: V1 - P5 isolated by: V3, V4, V10 - P4 isolated by: V3, V4, V6"
  )
  expect not checklist_of("Cut P3, shut V2 and V3, then cut P3.").contains("isolated by")
}

test "the example says what its cut relies on, and that it leaves the pipe open" {
  expect notes_of(example_steps)[5] == "- P5 isolated by: V3, V4, V6"
  expect warnings_of(example_steps) == [
    "!! 4 valves are left out of normal position. See the last section.",
    "!! Left open at the end: P5.",
  ]
}
