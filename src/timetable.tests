import server/scenarios
import ./answers { checklist_of, flags_of, p5_is_live }
import ./main { print_steps, with_town }
import ./procedure { follow }
import ./samples { example, pick }
import ./wording

fn goes_back(line: Int, time: Str, before: Str, step: Int) -> Text {
  "{line}: {time} is earlier than {before} in step {step}. "
    + "If midnight has passed, put \"# Next day\" above it."
}

test "a time is compared with the one just before it, within a step too" {
  expect flags_of("Shut V3 and V4 at 14:00 and cut P5 at 09:00.")
    == [goes_back(1, "09:00", "14:00", 1)]
  expect flags_of(
    "At 11:00, shut V3 and V4.\nCut P5.\nClose up P5 at 1:00.\nOpen V3 and V4 at 2:00."
  ) == [goes_back(3, "1:00", "11:00", 1)]
  expect flags_of("At 9:30, shut V3.\nAt 09:30, shut V4.\n# Crew meets at 07:00\nCut P5 at 10:00.")
    == []
}

test "only a \"Next day\" heading starts the comparing afresh" {
  (shutting, cutting) = ("At 23:00, shut V3 and V4.", "At 00:30, cut P5.")
  expect flags_of("{shutting}\n# NEXT DAY, Friday\n{cutting}") == []
  expect flags_of("{shutting}\n{each("# Repair", "# The next day", "Next day.")}\n{cutting}")
    == [goes_back(3, "00:30", "23:00", 1)]
}

test "a step's flag for its time comes before its others" {
  text = "At 10:00, shut V3.\nShut V99, then at 09:00 cut P5."
  expect flags_of(text) == [
    goes_back(2, "09:00", "10:00", 1),
    "2: \"V99\" isn't a listed valve or pipe, so it doesn't count.",
    "2: {p5_is_live}",
  ]
  expect checklist_of(text).contains("Flagged steps: 2.\n")
}

test "a time that's only mentioned is compared too, unless it follows \"by\"" {
  text = "Warn residents that supply returns at 16:00.\nAt 09:00, shut V3 and V4."
  expect flags_of(text) == [goes_back(2, "09:00", "16:00", 1)]
  expect flags_of(text.replace("at 16:00", "by 16:00")) == []
}

test "a cut that's timed before its shutting is flagged, and still followed" with scenarios {
  with_town(() => {
    for step in [
      "At 09:00, cut P5.",
      "Then, at 09:00, cut P5.",
      "Cut P5 with the disc cutter at 09:00.",
    ] {
      printed = print_steps("At 10:00, shut V3 and V4.\n{step}")
      expect (step, printed.exit_code) == (step, 1)
      expect printed.stdout.words()
        .list()
        .join(" ")
        .contains(
          "2. {step} !! 09:00 is earlier than 10:00 in step 1. "
            + "If midnight has passed, put \"# Next day\" above it. - P5 isolated by: V3, V4, V10"
        )
    }
  })
}

// Each of these goes around "at" and its time.
const places: List<(Text, Text)> = [
  ("", ", wait."),
  ("Then, ", ", wait."),
  ("Shut V3 ", "."),
  ("Shut ", " V3."),
  ("Cut P3 with the disc cutter ", ";"),
  ("Call control (", ")"),
  ("Wait—", "—for the van."),
  ("Wait.", ".Go."),
  ("Say \"", "\","),
  ("Meet ", ", 20 m away."),
]

const near_misses: List<Text> = [
  "by 00:00", "at 24:00", "at 0:60", "at 0:0", "at 0.30", "at 0:00am", "at 00:00:30",
  "at 00:00-00:30", "at 00:00–00:30", "flat 0:00", "at0:00", "at 000:00",
]

type Hour = Int where 0 <= it < 24
type Minute = Int where 0 <= it < 60
type Written { hour: Hour, minute: Minute, is_padded: Bool, place: u8, near_miss: u8 }
type Typed = step(List<Written>) | next_day | heading | blank

fn Written.clock(self) -> Text {
  "{@hour.zero_pad(if @is_padded { 2 } else { 1 })}:{@minute.zero_pad(2)}"
}

fn Written.among_words(self) -> Text {
  (before, after) = pick(places, @place)
  at = ["at ", "At  ", "AT\u{a0}"][@place % 3]
  "{before}{at}{@clock()}{after} {pick(near_misses, @near_miss)}. "
}

test "just the times that go backward are flagged, wherever they stand" (lines: List<Typed>) {
  var text = "", step = 0, today = List<(Written, Int)>(), expected = List<(Int, Text)>()
  for line, typed in lines.first_items(12) {
    match typed {
      :step(times) => {
        step += 1
        for time in times.first_items(3) {
          if today.last() is some((last, since))
              and (time.hour, time.minute) < (last.hour, last.minute) {
            expected.push((line, "{time.clock()} is earlier than {last.clock()} in step {since}"))
          }

          today.push((time, step))
          text.add(time.among_words())
        }

        text.add("Next day.\n")
      }
      :next_day => {
        today.clear()
        text.add(" #  next DAY at 23:59\n")
      }
      :heading => text.add("# At 12:00, or the next day\n")
      :blank => text.add("\n")
    }
  }

  followed = follow(example, text)
  flags = followed.flags.map(
    flag => (
      Int(flag.line),
      Text(wording.problem(example, followed.lines, flag.problem).cut('.').0),
    )
  )
  expect flags.filter(flag => flag.1.contains("is earlier")) == expected
  expect flags.map(flag => flag.0).is_sorted()
}
