// README.md's rule for what a time is, and what blanking one may lose, as the claims state them.
part of sentence

spec fn is_time(step: [u8], start: Int, end: Int) -> Bool {
  opaque
  0 <= start and end <= step.size and any hour in start + 2..end {
    step[start] is 'a' | 'A'
      and step[start + 1] is 't' | 'T'
      and (every at in start + 2..hour { may_be_space(step[at]) })
      and is_hour(step[hour..max(hour, end - 3)])
      and step[end - 3] == ':'
      and are_minutes(step[end - 2..end])
  }
}

// Whether this colon is in a time that has to be found: one with plain spaces in it, and an ASCII
// space or mark, or nothing, on each side. It mustn't run on, as "at 09:00-09:30" does.
pub spec fn has_time_around(step: [u8], colon: Int) -> Bool {
  opaque
  end = colon + 3
  (any start in 0..colon {
    is_time(step, start, end)
      and step.get(start + 2) == ' '
      and (every at in start..end { ' ' <= step[at] < 128 })
      and is_edge(step, start - 1)
  })
    and is_edge(step, end)
    and (step.get(end) == ' ' or step.get(end + 1) is not some('0'..='9'))
}

spec fn is_edge(step: [u8], at: Int) -> Bool {
  if step.get(at) is some(byte) { byte < 128 and not words.is_letter_or_digit(byte) } else { true }
}

// How long after midnight the time with this colon is.
pub spec fn minutes_around(step: [u8], colon: Int) -> Int {
  60 * two_digits_at(step, colon - 2) + two_digits_at(step, colon + 1)
}

spec fn two_digits_at(step: [u8], at: Int) -> Int {
  10 * digit_at(step, at) + digit_at(step, at + 1)
}

spec fn digit_at(step: [u8], at: Int) -> Int {
  if step.get(at) is some(byte) and byte.is_digit() { Int(byte) - '0' } else { 0 }
}

spec fn is_hour(text: [u8]) -> Bool {
  text is ['0'..='9'] | ['0' | '1', '0'..='9'] | ['2', '0'..='3']
}

spec fn are_minutes(text: [u8]) -> Bool { text is ['0'..='5', '0'..='9'] }

// Any byte that isn't ASCII may be part of a space or a dash.
spec fn may_be_space(byte: u8) -> Bool { byte <= ' ' or byte >= 128 }

// Whether the byte is part of a time, or is a mark that may set one off.
spec fn may_be_blanked(step: [u8], at: Int) -> Bool {
  0 <= at < step.size
    and (may_be_space(step[at]) or step[at] is ',' | ':' | '-' or any start in 0..=at {
      any end in at + 1..=step.size { is_time(step, start, end) }
    })
}

spec fn is_fair_blank(step: [u8], blank: Blank) -> Bool {
  blank.mark is ' ' | ',' | ';' and every at in blank.start..blank.end { may_be_blanked(step, at) }
}

spec fn loses_only_times(step: [u8], rest: [u8]) -> Bool {
  rest.size == step.size and every at in 0..step.size {
    rest[at] == step[at] or (rest[at] is ' ' | ',' | ';' and may_be_blanked(step, at))
  }
}
