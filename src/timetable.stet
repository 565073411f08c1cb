// Compares each time with the one before it.
//
// Steps are followed in the order that they're written, and a crew may go by the clock, so the two
// have to agree.
import ./procedure { Line }
import ./sentence { has_time_around, minutes_around }

// Whether no time is earlier than one that's written before it, unless a "Next day" heading stands
// between them. Each time is known by its line and its colon.
pub spec fn runs_forward(lines: [Line]) -> Bool {
  every line in 0..lines.size {
    every colon: Int {
      if is_timed(lines[line], colon) {
        is_latest(lines, line, colon, minutes_around(lines[line].body, colon))
      }
    }
  }
}

// Whether no time that's written before this place, on the same day, is later than `minutes`.
spec fn is_latest(lines: [Line], line: Int, offset: Int, minutes: Int) -> Bool {
  every earlier in 0..min(line + 1, lines.size) {
    every colon: Int {
      if is_timed(lines[earlier], colon) and (earlier < line or colon < offset) {
        minutes_around(lines[earlier].body, colon) <= minutes
          or any between in earlier..min(line, lines.size) { says_next_day(lines[between]) }
      }
    }
  }
}

spec fn is_timed(line: Line, colon: Int) -> Bool {
  line.kind is :step(_) and has_time_around(line.body, colon)
}

spec fn says_next_day(line: Line) -> Bool {
  line.kind is :heading and appears_at(line.body.lower_ascii(), "next day", 0)
}
