// Compares each time with the one before it.
//
// Steps are followed in the order that they're written, and a crew may go by the clock, so the two
// have to agree.
import ./flags { Flag }
import ./lines { Line }
import ./sentence { Time, has_time_around, minutes_around }

pub data TimeOnLine { line: Size, time: Time }

// Flags each time that's earlier than the one just before it.
pub fn find_flags(lines: [Line]) -> List<Flag> {
  claim if result.size == 0 { runs_forward(lines) }
  claim every flag in result { flag.problem is :earlier_time(..) }

  var flags = List<Flag>()
  var previous: TimeOnLine? = none
  for at, line in lines {
    if starts_new_day(line) { previous = none }
    if line.kind is not :step(_) { continue }
    for offset in 0..line.body.size {
      invariant if flags.size == 0 { is_checked_up_to(lines, at, offset, previous) }

      time = sentence.time_around(line.body, offset) else continue
      if previous is some(before) and time.minutes < before.time.minutes {
        flags.push(Flag { line: at, problem: :earlier_time(time, before) })
      }

      previous = TimeOnLine { line: at, time }
    }
  }

  flags
}

fn starts_new_day(line: Line) -> Bool {
  line.kind is :heading and line.body.lower_ascii().starts_with("next day")
}

// Whether no time is earlier than one that's written before it, unless a "Next day" heading stands
// between them. Each time is known by its line and its colon.
pub spec fn runs_forward(lines: [Line]) -> Bool {
  every line in 0..lines.size {
    every colon: Int {
      if is_timed(lines[line], colon) {
        is_latest(lines, line, colon, minutes_around(lines[line].body, colon))
      }
    }
  }
}

// Whether no time that's written before this place, on the same day, is later than `minutes`.
spec fn is_latest(lines: [Line], line: Int, offset: Int, minutes: Int) -> Bool {
  every earlier in 0..min(line + 1, lines.size) {
    every colon: Int {
      if is_timed(lines[earlier], colon) and (earlier < line or colon < offset) {
        minutes_around(lines[earlier].body, colon) <= minutes
          or any between in earlier..min(line, lines.size) { says_next_day(lines[between]) }
      }
    }
  }
}

spec fn is_timed(line: Line, colon: Int) -> Bool {
  line.kind is :step(_) and 0 <= colon < line.body.size and has_time_around(line.body, colon)
}

spec fn says_next_day(line: Line) -> Bool {
  line.kind is :heading and appears_at(line.body.lower_ascii(), "next day", 0)
}

// Whether the times before this place run forward, and none of the day's is later than `previous`.
spec fn is_checked_up_to(lines: [Line], line: Int, offset: Int, previous: TimeOnLine?) -> Bool {
  is_latest(lines, line, offset, if previous is some(last) { last.time.minutes } else { -1 })
    and every done in 0..min(line + 1, lines.size) {
      every colon: Int {
        if is_timed(lines[done], colon) and (done < line or colon < offset) {
          is_latest(lines, done, colon, minutes_around(lines[done].body, colon))
        }
      }
    }
}
