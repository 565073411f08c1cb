import ./answers {
  flagged_steps, flags_after_isolating, flags_of, left_open_of, left_out_of, name_the_valve,
  not_operated, p3_is_live, p5_is_cut,
}
import ./samples { example, example_steps }
import ./reopening

test "steps are numbered, and blank lines and headings aren't" {
  lines = follow(example, "# Cut P3\n\n 7. Shut V1 \n2) Shut V2\n#3 Wait\n1.5 m deep\n4.\n").lines
  expect lines.map(line => line.kind)
    == [:heading, :blank, :step(1), :step(2), :step(3), :step(4), :blank, :blank]
  expect lines.map(line => line.body)
    == ["Cut P3", "", "Shut V1", "Shut V2", "#3 Wait", "1.5 m deep", "", ""]
  expect lines[2].indent == 4 and flags_of("# Cut P3") == []
}

test "a pipe is flagged until its last route is shut" {
  expect flags_of("Cut P3\nShut V2\nCut P3\nShut V3\nCut P3") == [
    "1: P3 is still live, fed through V2, V1 from Hilltop Reservoir.",
    "3: P3 is still live, fed through V3, V4, V5, V1 from Hilltop Reservoir.",
  ]
  expect flags_of("Shut V1\nCut P1")
    == ["2: P1 is still live, with no valve between it and Hilltop Reservoir."]
}

test "opening a valve makes a pipe live again" {
  expect flags_of("Shut V1\nCut P3") == []
  expect flags_of("Shut V1\nOpen V10\nCut P3")
    == ["3: P3 is still live, fed through V3, V6, V10 from East Zone."]
}

test "within a step, order counts, and later steps never do" {
  expect flags_of("Shut V2 and V3, then cut P3") == []
  expect flags_of(each("Cut P3, then shut V2 and V3", "Cut P3\nShut V2 and V3")).size == 1
}

test "a misspelled valve leaves the pipe live" {
  expect flags_of("Shut V2 and V33\nCut P3").map(flag => flag.first_bytes(20))
    == ["1: \"V33\" isn't a lis", "2: P3 is still live,"]
  expect left_out_of("Shut V2 and V33") == ["V2"]
}

test "a check is flagged if the steps haven't made it true" {
  expect flags_of("Check V10 is shut\nMake sure V10 is open") == ["2: V10 isn't open at this step."]
}

test "valves are left out in either direction, until they're put back" {
  expect left_out_of("Open V10\nShut V1 and V2\nShut V2\nOpen V1 and V3") == ["V2", "V10"]
  expect left_out_of("") == [] and left_out_of("Shut V10") == []
}

test "the example has no flags, and nor has its reopening" {
  drafted = reopening.draft(example, follow(example, example_steps))
  expect drafted
    == ["Close up P5.", "Open V4 slowly.", "Open V3 slowly.", "Open V6 slowly.", "Shut V10."]
  finished = "{example_steps}\n{drafted.join("\n")}"
  expect flags_of(finished) == [] and left_open_of(finished) == []
}

test "any text can be followed" (text: Text) {
  typed = text.split('\n').list()
  lines = follow(example, text).lines
  expect lines.size == typed.size
  for at, line in lines { expect typed[at][line.indent..].starts_with(line.body) }
}

test "a check doesn't cover for a valve that another verb turns" {
  step = each(
    "Make sure to turn on V3.",
    "Check the flow by cracking V3.",
    "Check V4 is shut before winding V3 back.",
    "Do not open V4 but crack V3.",
    "Check pressure Close V5.",
    "Check the pressure Close valve V5.",
  )
  expect (step, flagged_steps("Shut V3 and V4.\n{step}\nCut P5.")) == (step, [2])
}

test "a harmless verb doesn't cover for a pipe that another verb opens up" {
  step = each(
    "Check V2 is open before opening up P3.",
    "Check V2 or open up P3.",
    "Leave V10 shut while you grind through P3.",
    "Do not open V10 when you open up P3.",
    "Tell the fitter to carefully grind through P3.",
    "TELL THE FITTER TO GRIND THROUGH P3.",
  )
  expect (step, flagged_steps(step)) == (step, [1])
}

test "a second instruction isn't hidden in brackets, after a list of names or in a purpose" {
  step = each(
    "Flush P3 (grind the collar off).",
    "Don't shut V3, V4 must be closed.",
    "Flush P2, P3 needs grinding through.",
    "Locate V3, V10 to be wound back.",
    "Shut V2 to isolate P3: grind the collar off.",
  )
  expect (step, flagged_steps(step)) == (step, [1])
}

test "work is flagged when the words for it don't name the pipe" {
  step = each(
    "Expose P3 and cut it back to P5.",
    "Expose P3 and grind the collar off next to P5.",
    "Expose P3, then grind out a sample.",
    "Expose P3. When ready grind it through.",
    "Expose P3 to carefully split it.",
    "EXPOSE P3 TO SPLIT IT.",
    "Excavate to open up the main.",
    "Go to High Street to replace the main.",
  )
  expect (step, flagged_steps("Shut V3 and V4.\n{step}")) == (step, [2])
}

test "a valve or a pipe that's listed without its proper name is flagged" {
  step = each(
    "Open V2 and V 3.",
    "Open V2 and the Mill Lane sluice.",
    "Cut P5 and the High Street main.",
    "Grind through P 3.",
  )
  expect (step, flagged_steps("Shut V3 and V4.\n{step}\nCut P5.")) == (step, [2])
}

test "one pipe's name doesn't cover for the main in a street" {
  step = each(
    "Cut the High Street main.",
    "Cut the High Street main, then flush P5.",
    "Cut P5, then cut the main in Church Road.",
    "Flush P5: cut the high street main.",
    "Cut the High Street main (flush P5 first).",
    "Cut the main (High Street) - flush P5.",
    "Cut the High Street main, then P5 can be flushed.",
    "Cut the High Street main and P5.",
    "Cut High Street's main, then flush P5.",
    "In High Street, cut the main, then flush P5.",
    "Flush P5, then cut the main, in High Street.",
  )
  expect (step, flags_after_isolating(step))
    == (step, ["2: Name the pipe, so that it can be checked."])
}

test "an instruction that names no street, or names its own pipe, needs no other name" {
  step = each(
    "Expose P5 and cut the main.",
    "Expose P5 in Mill Lane, cut the main.",
    "In Mill Lane, expose P5 and cut the main.",
    "Expose P5 and cut the main, then warn residents of Mill Lane.",
    "Cut P5 in Mill Lane.",
    "Cut the Mill Lane main (P5).",
    "Cut the Mill Lane main (pipe P5).",
    "Cut the main in Mill Lane, P5.",
    "Cut the Mill Lane main between V3 and V4 at P5.",
    "Flush the High Street main, then cut P5.",
  )
  expect (step, flags_after_isolating(step)) == (step, [])
}

test "a step that's flagged for a street's main still opens up the pipes that it names" {
  expect flags_of("Expose P3 and cut the High Street main.") == [
    "1: Name the pipe, so that it can be checked.",
    "1: P3 is still live, fed through V2, V1 from Hilltop Reservoir.",
  ]
}

test "a pipe that isn't open is flagged, and the others in its list still count" {
  text = "{p5_is_cut}\nClose up P4 and P5."
  expect flags_of(text) == ["3: P4 isn't open at this step."] and left_open_of(text) == []
}

test "letting water into an open pipe is flagged, and the valve still counts as operated" {
  text = "{p5_is_cut}\nOpen V3."
  expect flags_of(text) == ["3: Opening V3 lets water into P5, open since step 2."]
  expect left_out_of(text) == ["V4"] and left_open_of(text) == ["P5"]
  expect flags_of("{p5_is_cut}\nOpen V10 slowly.")
    == ["3: Opening V10 lets water into P5, open since step 2."]
}

test "each flooded pipe is flagged, in the order that they became open" {
  text = "Shut V3, V4 and V6.\nCut P5.\nDrill P4.\nRepair P5.\nOpen V6.\nOpen V10, then shut V10."
  expect flags_of(text) == [
    "6: Opening V10 lets water into P5, open since step 2.",
    "6: Opening V10 lets water into P4, open since step 3.",
  ]
  expect left_open_of(text) == ["P5", "P4"]
}

test "only an opening that finds the pipe dry lets water in, even after a flagged cut" {
  expect flagged_steps("{p5_is_cut}\nOpen V3.\nOpen V4.\nShut V3 and V4.\nOpen V4.") == [3, 6]
  expect flags_of("# Burst\n\nCut P3.\nOpen V10.\nShut V2 and V3.\nOpen V2.")[1..]
    == ["6: Opening V2 lets water into P3, open since step 1."]
}

test "an opening has to name its valve, even beside a dry pipe" {
  step = each(
    "Reopen them to flush P5.",
    "Locate V10 and open it slowly to flush P5.",
    "Open both slowly to refill P5.",
    "Open the boundary sluice to flush P5.",
    "Locate V4 on P5 and wind it back.",
    "Open VIO to flush P5.",
    "Locate V4, off P5, and wind it.",
    "Open V2 to flush the main and the Mill Lane sluice.",
    "Open the P5 sluice.",
    "Open the Mill Lane sluice off P5.",
    "Open the main sluice to flush P5.",
    "Flush P5, locate V10 and wind it back.",
  )
  expect (step, flags_of("{p5_is_cut}\n{step}")) == (step, ["3: {name_the_valve}"])
}

test "work on a pipe, or opening a hydrant or a road, needs no valve's name" {
  step = each(
    "Open up P5.",
    "Open up the main at P5.",
    "Open the Mill Lane main (P5).",
    "Open up the existing cast iron main P5.",
    "Open up the damaged section of P5.",
    "Open up 2 m of the old P5.",
    "Afterwards open up P5.",
    "Cut P5 open.",
    "Break open the joint on P5.",
    "P5 can now be opened up.",
    "When P5 is open, inspect the lining.",
    "Open the hydrant to drain P5.",
    "Drain P5 by opening the hydrant.",
    "Reopen Mill Lane above P5.",
  )
  expect (step, flags_after_isolating(step)) == (step, [])
}

test "\"it\" may be a pipe in a step that names a valve" {
  step = each(
    "Shut V3 and V4 to isolate P5, then cut it.",
    "Shut V3 and V4 to isolate P5, then drain it.",
    "Shut V3 and V4 on P5, then cut a length out of it.",
    "Shut V3 and V4, expose P5 and grind it through.",
    "Shut V3 and V4, then cut into P5 near V4 and lift it out.",
  )
  expect (step, flags_of(step)) == (step, [])
}

test "after a cut, a pipe with no verb of its own doesn't borrow a harmless one" {
  step = each(
    "Cut P5 and inspect it, then do P3.",
    "Cut P5 and call control, then P3.",
    "Cut P5. Inspect it, then do P3.",
  )
  expect (step, flags_after_isolating(step)) == (step, ["2: {p3_is_live}"])
  expect left_open_of("Shut V3 and V4.\n{step}") == ["P5", "P3"]
}

test "after a command, a valve with no verb of its own is flagged, and isn't operated" {
  (step, flag, moved) = each(
    ("Open V6 and tag it, then do V10.", not_operated("V10"), ""),
    ("Shut V3 and tag it, then V4.", not_operated("V4"), "V3"),
    ("Shut V3 and V4 and tag them, then do the P5 valve.", Text(name_the_valve), "V3 V4"),
  )
  expect (step, flags_of(step), left_out_of(step).join(" ")) == (step, ["1: {flag}"], moved)
}

test "a name still shares the verb of a command, of a plain list, or of a harmless step" {
  text = each(
    "Flush P3, then P5.",
    "Flush P3, then P5, then shut V3.",
    "Shut V3, then V4.",
    "Shut V6. Shut V3, then V4 to isolate P3.",
    "Shut V3 and tag it, then tag V4.",
    "Shut V3 and V4.\nCut P5, then inspect P3 and P7.",
    "Shut V3 and V4.\nCut P5 and inspect it, then do P4 near V3.",
  )
  expect (text, flags_of(text)) == (text, [])
}

test "a comma doesn't hide work that begins with a condition" {
  (step, flag) = each(
    ("Expose P3, if cracked take it out.", p3_is_live),
    ("Expose P3, once exposed grind it through.", p3_is_live),
    ("Expose P3. When ready grind it through, then call control.", p3_is_live),
    ("Locate V10. When ready wind it back, then call control.", name_the_valve),
  )
  expect (step, flags_of(step)) == (step, ["1: {flag}"])
}

test "a condition isn't work unless it has \"it\" or \"them\" after its second word" {
  step = each(
    "Flush P3, if needed.",
    "When it is safe, flush P3.",
    "Finally when it is safe, flush P3.",
    "Once control agrees, open V10 to feed P9.",
    "Before using it, flush P3.",
  )
  expect (step, flags_of(step)) == (step, [])
}
