import server/scenarios
import ../main { print_steps, valves_left_out, with_town }
import ../samples { example, town_list }
import ../network_file

test "a time may begin a sentence, or follow \"then\"" {
  before = each("", "Warn residents. ", "Wait; ", "Then ", "Warn residents, then ")
  time = each("At 09:00", "at 9:05", "AT  23:59", "At\u{a0}00:00") + each(" ", ", ")
  (command, expected) = each(
    ("shut V3 and V4.", "shut V3, shut V4"),
    ("Close V3", "shut V3"),
    ("slowly open V10", "open V10"),
    ("close up P5.", "close up P5"),
    ("flush P5.", ""),
    ("confirm P5 is isolated.", "P5 is dry"),
    ("cut P5.", "open up P5"),
  )
  expect (before + time, reading(before + time + command)) == (before + time, expected)
}

test "a time may follow the names, wherever \"slowly\" may" {
  (before, after, expected) = each(
    ("Shut V3", "", "shut V3"),
    ("Shut V3", " slowly to isolate P5.", "shut V3"),
    ("Shut V3 to isolate P4 and P5", ".", "shut V3"),
    ("Shut V3 in High Street at Mill Lane", ".", "shut V3"),
    ("Shut V3 in High Street", " at Mill Lane.", "shut V3"),
    ("Shut V2 at High Street, outside the bank", ", then shut V3", "shut V2, shut V3"),
    ("Shut V3", ", shut V4", "shut V3, shut V4"),
    ("Shut V3", " and V4 at 09:10", "shut V3, shut V4"),
    ("Shut V3 and", " V4", "shut V3, shut V4"),
    ("Open V10 a quarter turn", ".", "open V10"),
    ("Open V10", " by two turns", "open V10"),
    ("Close up P4 and P5", ".", "close up P4, close up P5"),
    ("Close up P5", " in Mill Lane", "close up P5"),
    ("Flush P5 at the hydrant", ".", ""),
    ("Check V3 is shut and P5 is dry", ".", "V3 is shut, P5 is dry"),
    ("Cut P5", ".", "open up P5"),
  )
  expect (before, reading("{before} at 09:00{after}")) == (before, expected)

  // A comma or a bracket around it has the effect that it always has.
  step = before + each(", at 9:05", " (at 9:05)") + after
  expect (step, reading(step)) == (step, reading(step.replace("at 9:05", "slowly")))
}

test "a time that's set off isn't work on a pipe" {
  expect reading(each("Flush P5, at 13:00.", "Flush P5 (at 13:00).", "Flush P5 - at 13:00")) == ""
}

test "a command with a time counts" with scenarios {
  with_town(() => {
    for step in [
      "At 00:00 shut V3.",
      "AT 23:59, SHUT V3.",
      "Shut V3 at 9:05 slowly to isolate P5.",
      "Shut V3 in High Street at Mill Lane at 09:00.",
      "Warn residents, then at 09:00 shut V3.",
    ] {
      printed = print_steps(step)
      expect (step, printed.exit_code, valves_left_out(printed)) == (step, 0, ["V3"])
      expect printed.stdout.contains("1. {step}\n")
    }
  })
}

test "a flush with a time leaves its pipe closed" with scenarios {
  with_town(() => {
    printed = print_steps("At 13:00, flush P5.")
    expect printed.exit_code == 0 and not printed.stdout.contains("!!")
    expect printed.stdout.contains("- LIVE, do not open up: P5\n")
  })
}

test "nothing else is a time" {
  time = each(
    "At 24:00",
    "At 09:60",
    "At 9:5",
    "At 009:00",
    "At 09:000",
    "At 9am",
    "At 9.30",
    "At 0900",
    "At 09:00am",
    "At 09:00:30",
    "At 09:00-09:30",
    "At 09: 00",
    "At 09 00",
    "At -9:00",
    "At: 09:00",
  )
  expect (time, reading("{time}, shut V3")) == (time, "V3! At")
  expect (time, reading("Shut V3 {time}.")) == (time, "V3! At")
  expect (time, reading("{time}, flush P5")) == (time, "open up P5")
  expect reading("By 09:00, shut V3") == "V3! By" and reading("09:00 shut V3") == "V3! 09"
  expect reading("Shut V3 by 09:00") == "V3! by" and reading("Shut V3 until 09:00") == "V3! until"
}

test "a time is ordinary words anywhere else" {
  (step, expected) = each(
    ("Shut at 09:00 V3", "V3?"),
    ("Close at 12:00 up P5", "which valve?"),
    ("First, at 09:00, shut V3", "V3! at"),
    ("Then, at 09:00, shut V3", "V3! at"),
    ("Warn residents and at 09:00 shut V3", "V3! at"),
    ("Shut V3 and at 09:10 shut V4", "shut V3, V4! at"),
    ("Shut V3, at 09:10 shut V4", "V3! at, V4! at"),
    ("Shut V3, shut at 09:10 V4", "shut V3, V4?"),
    ("Shut V3 in High at 09:00 Street", "V3! in"),
    ("Shut V3 in at 09:00 High Street", "V3! in"),
    ("Open V3 by two at 09:00 turns", "V3! by"),
    ("At 09:00, at 10:00, shut V3", "V3! at"),
  )
  expect (step, reading(step)) == (step, expected)
}

test "a time before a command doesn't make it plain, or hide what follows" {
  (step, expected) = each(
    ("At 09:00 on Tuesday, shut V3.", "V3! on"),
    ("At 09:00, shut V3 if needed.", "V3! if"),
    ("At 09:00, close the V3 cover.", "V3! cover"),
    ("At 9:00 pm shut V3", "V3! pm"),
    ("Don't shut V3, then at 09:00 V4 must be closed", "V4?"),
    ("Open V2, then at 09:00 the Mill Lane sluice", "open V2, which valve?"),
    ("Expose P3. At 09:00, when ready grind it", "open up P3"),
    ("Expose P3. At 09:00: when ready grind it", "open up P3"),
    ("Expose P3. At 09:00 – when ready grind it", "open up P3"),
  )
  expect (step, reading(step)) == (step, expected)
}

test "a time after the names doesn't make a command plain, or hide what's around it" {
  (step, expected) = each(
    ("Shut V3 at 09:00 tomorrow.", "V3! tomorrow"),
    ("Shut V3, at 09:00, tomorrow.", "V3! tomorrow, unknown tomorrow"),
    ("Shut V3 to isolate P5, at 09:00, in an emergency", "V3! in, open up P5"),
    ("Shut V3 at 9:00 pm", "V3! pm"),
    ("Shut V3 at 09:00 or 10:00", "V3! or"),
    ("Shut V3 at 09:00 shut V4", "V3! shut, V4! shut"),
    ("Shut V3 in Orchard Way, at 09:00. only on Sunday", "V3! only"),
    ("Close the V3 cover at 09:00", "V3! cover"),
    ("Close up P5 at 12:00 if needed", "P5! if"),
    ("Shut V3 and at 09:10 V4 tomorrow", "V3! tomorrow, V4! tomorrow"),
    ("Shut V3 and at 09:00 V4 shut V3", "V3! shut, V4! shut, V3! shut"),
    ("Shut V3 and at 09:10 W4", "shut V3, unknown W4"),
    ("Open V1 and Mill at 09:00.", "open V1, unknown Mill"),
    ("Shut V3 and grind at 09:00 and V4", "V3! grind, unknown grind, V4! grind"),
    ("Open V1 at 09:00 and 2", "open V1, unknown 2"),
    ("Expose P3 (at 09:00) grind the collar off", "open up P3"),
    ("Expose P3. When ready grind it back to P5, at 09:00.", "open up P5, open up P3"),
  )
  expect (step, reading(step)) == (step, expected)
}

test "a command is flagged if its time isn't one, or it isn't plain without it" with scenarios {
  with_town(() => {
    for step in [
      "Shut V3 at 24:00.",
      "Shut V3 at 09:60.",
      "Shut V3 at 9:5.",
      "Shut V3 at 9am.",
      "Shut V3 at 9.30.",
      "Shut V3 by 09:00.",
      "Shut V3 until 09:00.",
      "Shut V3 at 09:00 tomorrow.",
      "At 09:00, shut V3 if needed.",
      "At 09:00, close the V3 cover.",
      "At 09:00 on Tuesday, shut V3.",
    ] {
      printed = print_steps(step)
      expect (step, printed.exit_code, valves_left_out(printed)) == (step, 1, [])
      expect printed.stdout.contains("- Stays open: V3\n")
    }
  })
}

test "a time's first letter says whether the full stop before it ends a sentence" {
  expect reading("Bad access in Orchard Way. At 09:00, shut V3.") == "shut V3"
  expect reading("Bad access in Orchard Way. at 09:00, Shut V3.") == "V3! Bad"
  expect reading("Bad access in Orchard Way at 09:00. shut V3") == "shut V3"
  expect reading("Shut V3 in Orchard Way. At 09:10 expect calls.") == "shut V3"
  expect reading("Shut V3 in Orchard Way. at 09:10 Tuesday.") == "V3! Tuesday"
}

test "a time isn't taken for a name, even if names start as it does" {
  network = network_file.parse(town_list + "valve,AT1,J10,J30,shut,")
  expect reading(each("At 09:00 open AT1", "Open AT1 at 09:00"), network) == "open AT1"
  expect reading("Open AT 1", network) == "unknown AT"
}

test "a time in a valve's listed place is part of that place" {
  network = network_file.parse(town_list + "valve,V11,J10,J30,shut,The roundabout at 12:00")
  expect reading("Open V11 at the roundabout at 12:00{each("", " at 09:00")}", network)
    == "open V11"
}

test "in any text, the words beside a time are still the text at their places" (
  before: Text,
  after: Text,
) {
  step = before + each(" ", ". ", " V3 ", " V3, ") + "at 09:00" + each("", " – ") + after
  for word in untimed_words(example, step) {
    expect word.text is "," | ";" or step[word.start..].starts_with(word.text)
  }
}
