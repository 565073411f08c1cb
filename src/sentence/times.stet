// Finds a step's times, such as "at 09:00", so that the step can be read without them.
//
// So a time can't make a command plain, or hide work from a check that looks at a word's neighbors.
part of sentence

// `start` and `end` are offsets in the step, and take in the "at". `text` is the rest, as typed.
pub data Time { start: Size, end: Size, text: Text, minutes: Int }

// The bytes that a time takes up. They become spaces, apart from the first, which becomes `mark`.
type Blank { start: Size, end: Size, mark: u8 = ' ' }

// Returns the step's words, apart from its times. Each word keeps its offset in the step.
pub fn untimed_words(network: Network, step: Str) -> List<Word> {
  claim result == words.read(network, without_times(network, step))
  claim every word in result { words.is_truly_named(network, word) }
  claim if not step.has(':') { result == words.read(network, step) }

  words.read(network, without_times(network, step))
}

fn without_times(network: Network, step: Str) -> Text {
  claim loses_only_times(step, result)
  claim if not step.has(':') { result == step }

  if not step.has(':') { return step }
  typed = words.read(network, step)
  times = find_times(step, typed)
  var blanks = List<Blank>()
  for index, time in times {
    invariant every blank in blanks { is_fair_blank(step, blank) }

    if may_lead_to_time(typed[..count_before(typed, time)]) {
      blanks.push(leading_blank(step, typed, time))
      continue
    }

    // A time changes how the words beside it are read, so its place is judged without it.
    others = words.read(network, blank_out(step, copy blanks + times[index..]))
    if is_after_names(network, others, count_before(others, time)) {
      blanks.push(time)
      if find_lone_comma(typed, time) is some(comma) {
        blanks.push(Blank { start: comma.start, end: end_of(comma) })
      }
    }
  }

  blank_out(step, blanks)
}

fn blank_out(step: Str, blanks: [Blank]) -> Text {
  claim if every blank in blanks { is_fair_blank(step, blank) } { loses_only_times(step, result) }

  var bytes = copy step.bytes
  for blank in blanks {
    for at in blank.start..blank.end {
      bytes[at] = if at == blank.start { blank.mark } else { ' ' }
    }
  }

  bytes.into_text() else panic("a blank has whole characters")
}

// Returns the times that are whole words, wherever they stand. A colon parts words, so each has
// three.
fn find_times(step: Str, typed: [Word]) -> List<Blank> {
  claim every time in result { time.mark == ' ' and is_time(step, time.start, time.end) }

  var times = List<Blank>()
  for at in 2..typed.size {
    time = time_around(step, end_of(typed[at - 1])) else continue
    if time.start == typed[at - 2].start and time.end == end_of(typed[at]) {
      times.push(Blank { start: time.start, end: time.end })
    }
  }

  times
}

fn end_of(word: Word) -> Size { word.start + word.text.size }

// Returns the time that has its colon at this offset, if there is one.
pub fn time_around(step: Str, colon: Size) -> Time? {
  claim if has_time_around(step, colon) { result is not none }
  claim if result is some(time) {
    is_time(step, time.start, time.end) and time.minutes == minutes_around(step, colon)
  }

  end = colon + 3
  if colon < 2 or end > step.size or step[colon] != ':' { return none }
  hour = if step[colon - 2].is_digit() { colon - 2 } else { colon - 1 }
  minutes = try minutes_after_midnight(step.bytes[hour..colon], step.bytes[colon + 1..end])
  start = try find_final_at(step[..hour])
  if runs_on(step.bytes[end..]) { return none }
  Time { start, end, text: step[hour..end], minutes }
}

// Returns where the word "at" starts, if the text ends with it and some spaces.
fn find_final_at(text: Str) -> Size? {
  end = without_final_spaces(text).size
  start = try Size.of(end - 2)
  is_found = end < text.size
    and text.bytes[start..end] is ['a' | 'A', 't' | 'T']
    and text.get(start - 1) is not some('a'..='z' | 'A'..='Z' | '0'..='9')
  if is_found { start } else { none }
}

fn without_final_spaces(text: Str) -> Str {
  claim text.starts_with(result) and every byte in text.bytes[result.size..] { may_be_space(byte) }
  claim result.size == 0 or result[result.size - 1] != ' '

  unicode.split_suffix_where(text, c => c.is_space()).0
}

fn minutes_after_midnight(hour: [u8], minutes: [u8]) -> Int? {
  claim (result is not none) == (is_hour(hour) and are_minutes(minutes))
  claim if result is some(total) {
    total == 60 * two_digits_at(hour, hour.size - 2) + two_digits_at(minutes, 0)
  }

  if hour.size > 2 or minutes.size != 2 { return none }
  (hours, past) = (try hour.parse_digits(10), try minutes.parse_digits(10))
  if hours < 24 and past < 60 { 60 * hours + past } else { none }
}

// Whether this goes on from the minutes before it, as in "9:00am", "09:00:30" and "09:00-09:30".
fn runs_on(rest: [u8]) -> Bool {
  (next, size) = rest.decode_char(0) else return false
  next is 'a'..='z' | 'A'..='Z' | '0'..='9'
    or ((next == ':' or not words.is_separator(next)) and rest.get(size) is some('0'..='9'))
}

fn count_before(step: [Word], time: Blank) -> Size { step.count(word => word.start < time.start) }

fn may_lead_to_time(before: [Word]) -> Bool {
  last = before.last() else return true
  last.is_a(:stop) or last.is_among("then")
}

// Whether a time that comes just before this word follows the names of its instruction.
fn is_after_names(network: Network, step: [Word], at: Size) -> Bool {
  last = last_non_filler(step[..at]) else return false
  if last.is_name() { return true }

  // In "Shut V3, at 09:10 shut V4", it belongs to the next instruction.
  if is_pause(last) and starts_with_verb(step[at..]) { return false }

  // In "Shut V3 and at 09:10 V4", the "and" doesn't end the instruction.
  end = step[..at].find_last_where(word => not is_list_padding(word)) else return false
  reaches_end(network, step[..if starts_with_name(step[at..]) { end + 1 } else { at }])
}

// Whether the instruction that has the last name goes on to the last word, and is plain so far if
// it's a command.
fn reaches_end(network: Network, step: [Word]) -> Bool {
  name = step.find_last_where(word => word.is_name()) else return false
  if name == step.size - 1 { return true }
  (start, _) = clauses(step[..name + 1]).last() else panic("there's always a clause")
  if find_head(step[start..]) is some(head)
      and step[start + head].meaning is :other(:moves(position)) {
    return read_command(network, step, start + head + 1, position).0 == step.size
  }

  for at in name..step.size {
    if ends_command(step, at) { return false }
  }

  true
}

// The word after a full stop shows whether it ends a sentence, as in "Mill St. At 09:00, shut V3".
// Once a time is gone from there, a mark shows the same.
fn leading_blank(step: Str, typed: [Word], time: Blank) -> Blank {
  claim if is_fair_blank(step, time) { is_fair_blank(step, result) }

  mark: u8 = match typed.find_last_where(word => word.start < time.start) {
    some(stop) if typed[stop].text == "." => if ends_sentence(typed, stop) { ';' } else { ',' }
    else => ' '
  }

  Blank { ..time, end: time.end + leading_pause(step[time.end..]).size, mark }
}

fn leading_pause(text: Str) -> Str {
  claim text.starts_with(result)
  claim every byte in result.bytes { may_be_space(byte) or byte is ',' | ':' | '-' }

  unicode.split_prefix_where(text, c => c.is_space() or c is ',' | ':' | '-' | '–' | '—').0
}

// In "Flush P5, at 13:00.", the comma is only there for the time.
fn find_lone_comma(typed: [Word], time: Blank) -> Word? {
  before = try typed.last_where(word => word.start < time.start)
  after = typed.first_where(word => word.start >= time.end)
  if before.text == "," and after?.meaning is none | some(:other(:joins | :stop)) {
    before
  } else {
    none
  }
}
