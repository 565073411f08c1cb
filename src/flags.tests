import ./answers { flagged_steps, flags_of, left_open_of, left_out_of, p5_is_cut }

test "a pipe is flagged until its last route is shut" {
  expect flags_of("Cut P3\nShut V2\nCut P3\nShut V3\nCut P3") == [
    "1: P3 is still live, fed through V2, V1 from Hilltop Reservoir.",
    "3: P3 is still live, fed through V3, V4, V5, V1 from Hilltop Reservoir.",
  ]
  expect flags_of("Shut V1\nCut P1")
    == ["2: P1 is still live, with no valve between it and Hilltop Reservoir."]
}

test "opening a valve makes a pipe live again" {
  expect flags_of("Shut V1\nCut P3") == []
  expect flags_of("Shut V1\nOpen V10\nCut P3")
    == ["3: P3 is still live, fed through V3, V6, V10 from East Zone."]
}

test "within a step, order counts, and later steps never do" {
  expect flags_of("Shut V2 and V3, then cut P3") == []
  expect flags_of(each("Cut P3, then shut V2 and V3", "Cut P3\nShut V2 and V3")).size == 1
}

test "a misspelled valve leaves the pipe live" {
  expect flags_of("Shut V2 and V33\nCut P3").map(flag => flag.first_bytes(20))
    == ["1: \"V33\" isn't a lis", "2: P3 is still live,"]
  expect left_out_of("Shut V2 and V33") == ["V2"]
}

test "a check is flagged if the steps haven't made it true" {
  expect flags_of("Check V10 is shut\nMake sure V10 is open") == ["2: V10 isn't open at this step."]
}

test "a pipe that isn't open is flagged, and the others in its list still count" {
  text = "{p5_is_cut}\nClose up P4 and P5."
  expect flags_of(text) == ["3: P4 isn't open at this step."] and left_open_of(text) == []
}

test "letting water into an open pipe is flagged, and the valve still counts as operated" {
  text = "{p5_is_cut}\nOpen V3."
  expect flags_of(text) == ["3: Opening V3 lets water into P5, open since step 2."]
  expect left_out_of(text) == ["V4"] and left_open_of(text) == ["P5"]
  expect flags_of("{p5_is_cut}\nOpen V10 slowly.")
    == ["3: Opening V10 lets water into P5, open since step 2."]
}

test "each flooded pipe is flagged, in the order that they became open" {
  text = "Shut V3, V4 and V6.\nCut P5.\nDrill P4.\nRepair P5.\nOpen V6.\nOpen V10, then shut V10."
  expect flags_of(text) == [
    "6: Opening V10 lets water into P5, open since step 2.",
    "6: Opening V10 lets water into P4, open since step 3.",
  ]
  expect left_open_of(text) == ["P5", "P4"]
}

test "only an opening that finds the pipe dry lets water in, even after a flagged cut" {
  expect flagged_steps("{p5_is_cut}\nOpen V3.\nOpen V4.\nShut V3 and V4.\nOpen V4.") == [3, 6]
  expect flags_of("# Burst\n\nCut P3.\nOpen V10.\nShut V2 and V3.\nOpen V2.")[1..]
    == ["6: Opening V2 lets water into P3, open since step 1."]
}
