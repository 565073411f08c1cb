// Finds a step's times, such as "at 09:00", so that the step can be read without them.
//
// So a time can't make a command plain, or hide work from a check that looks at a word's neighbors.
part of sentence

// "At", the hour and the minutes, since a colon parts words.
const words_in_time = 3

// The bytes that a time takes up, with the marks that set it off, and what's left in their place.
type Cut { start: Size, end: Size, mark: Str = "" }

// Returns the step's words, apart from its times. Each word keeps its offset in the step.
pub fn untimed_words(network: Network, step: Str) -> List<Word> {
  words.read(network, without_times(network, step))
}

fn without_times(network: Network, step: Str) -> Text {
  if not step.has(':') { return step }
  var text = ""
  for cut in find_times(network, step, words.read(network, step)) {
    text.add(step[text.size..cut.start])
    text.add(cut.mark.pad_end(cut.end - cut.start))
  }

  text + step[text.size..]
}

fn find_times(network: Network, text: Str, step: [Word]) -> List<Cut> {
  var cuts = List<Cut>(), at: Size = 0

  // Whether the instruction has come to its names, and where it moves them if it's a command.
  var follows_name = false, position: Position? = none
  while at < step.size {
    word = step[at]
    is_time = starts_time(text, step[at..])
    var size: Size = 1
    if is_time and may_lead_to_time(step[..at]) {
      cuts.push(leading_time(text, step, at))
      (size, follows_name) = (words_in_time, false)
    } else if is_time and follows_name and not starts_next_instruction(step, at) {
      cuts.push(trailing_time(step, at))
      size = words_in_time
    } else if word.is_name() or ends_command(step, at) {
      follows_name = word.is_name()
    } else if word.is_a(:to) or (is_verb(word) and not follows_name) {
      position = if word.meaning is :other(:moves(moved)) { moved } else { none }
    } else if follows_name and position is some(moved) {
      // Like "slowly", a time can't stand inside a place, or after a word that's in the way.
      allowed = allowed_size(network, step[at..], step[..at], moved)
      (size, follows_name) = (max(allowed, 1), allowed > 0)
    }

    at += size
  }

  cuts
}

fn starts_time(text: Str, rest: [Word]) -> Bool {
  [first, hour, minutes, ..] = rest else return false
  first.is_among("at")
    and unicode.trim(text[end_of(first)..hour.start]).is_empty()
    and text[end_of(hour)..minutes.start] == ":"
    and hour.text.size <= 2
    and hour.text.parse_digits(10) is some(0..=23)
    and minutes.text.size == 2
    and minutes.text.parse_digits(10) is some(0..=59)
    and text.bytes[end_of(minutes)..] is not [':', '0'..='9', ..]
}

fn end_of(word: Word) -> Size { word.start + word.text.size }

fn may_lead_to_time(before: [Word]) -> Bool {
  last = before.last() else return true
  last.is_a(:stop) or last.is_among("then")
}

fn leading_time(text: Str, step: [Word], at: Size) -> Cut {
  end = end_of(step[at + words_in_time - 1])
  (marks, _) =
    unicode.split_prefix_where(text[end..], c => c.is_space() or c is ',' | ':' | '-' | '–' | '—')
  Cut { start: step[at].start, end: end + marks.size, mark: mark_after_stop(step, at) }
}

// The word after a full stop shows whether it ends a sentence, as in "Mill St. At 09:00, shut V3".
// Once a time is gone from there, this mark shows the same.
fn mark_after_stop(step: [Word], at: Size) -> Str {
  if at == 0 or step[at - 1].text != "." { return "" }
  if ends_sentence(step, at - 1) { ";" } else { "," }
}

// As the time does in "Shut V3, at 09:10 shut V4".
fn starts_next_instruction(step: [Word], at: Size) -> Bool {
  step[..at].last_where(word => not word.is_a(:filler)) is some(before)
    and is_pause(before)
    and starts_with_verb(step[at + words_in_time..])
}

// In "Flush P5, at 13:00.", the comma is only there for the time.
fn trailing_time(step: [Word], at: Size) -> Cut {
  is_set_off = step[at - 1].text == ","
    and step.get(at + words_in_time)?.meaning is none | some(:other(:joins | :stop))
  Cut {
    start: step[if is_set_off { at - 1 } else { at }].start,
    end: end_of(step[at + words_in_time - 1]),
  }
}
