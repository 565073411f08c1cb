// Splits a procedure's text into numbered steps and headings, and lists what each step does.
part rules/lines

import unicode
import ./network { Network, has_key }
import ./sentence { Action }
import ./words { Word }

pub type LineKind = blank | heading | step(number: Size)

pub data Line {
  kind: LineKind,
  // What the line says, without a heading's mark or a number that was typed before a step.
  body: Text,
  // Where the body starts in the line.
  indent: Size,
  // A step's words, apart from its times.
  words: List<Word> = [],
}

pub fn Line.step_number(self) -> Size {
  :step(number) = @kind else panic("only a step has actions")
  number
}

// An action, and the line that it's on. Lines are counted from 0.
pub data Entry { line: Size, action: Action }

// Returns a Line for each line of the text, and all of their actions in the order that they're
// written.
pub fn read_lines(network: Network, text: Str) -> (List<Line>, List<Entry>) {
  claim is_reading_of(network, text, result.0, result.1)
  claim every entry in result.1 { is_named_on_its_line(network, result.0, entry) }

  var lines = List<Line>(), entries = List<Entry>(), step_count: Size = 0
  for typed in text.split('\n') {
    invariant lines.size <= text.parts('\n').size
      and _rest.remaining() == text.parts('\n')[lines.size..]
    invariant step_count == lines.count(earlier => earlier.kind is :step(_))
    invariant entries == all_entries(network, lines) and are_numbered(lines)
    invariant every at, line in lines { is_read_from(network, text.parts('\n')[at], line) }
    invariant every entry in entries { is_named_on_its_line(network, lines, entry) }

    var line = unread_line(typed, step_count + 1)
    if line.kind is :step(_) { step_count += 1 }
    line.words = if line.kind is :step(_) { sentence.untimed_words(network, line.body) } else { [] }
    lines.push(line)
    spec before = entries
    actions = sentence.actions(network, lines[lines.size - 1].words)
    for done, action in actions {
      invariant entries == before + on_line(lines.size - 1, actions[..done])
      invariant every entry in entries { is_named_on_its_line(network, lines, entry) }

      entries.push(Entry { line: lines.size - 1, action })
    }
  }

  (lines, entries)
}

// A heading's mark needs its space, so that "#3 Cut P3" is still checked as a step.
fn unread_line(typed: Str, number: Size) -> Line {
  claim is_line_for(typed, result)
  claim if result.kind is :step(given) { given == number }

  title = trim_start(typed).strip_prefix("# ")
  rest = trim_start(title else without_number(trim_start(typed)))
  kind: LineKind = if rest.is_empty() {
    :blank
  } else if title is none {
    :step(number)
  } else {
    :heading
  }

  Line { kind, body: trim_end(rest), indent: typed.size - rest.size }
}

fn trim_start(text: Str) -> Str {
  claim text.ends_with(result) and shows_no_ascii(text.bytes[..text.size - result.size])

  unicode.split_prefix_where(text, c => c.is_space()).1
}

fn trim_end(text: Str) -> Str {
  claim text.starts_with(result) and shows_no_ascii(text.bytes[result.size..])

  unicode.split_suffix_where(text, c => c.is_space()).0
}

// The editor numbers the steps itself, but a list that's pasted in may have its own "1." or "1)".
fn without_number(text: Str) -> Str {
  claim text.ends_with(result)
  claim every byte in text.bytes[..text.size - result.size] { byte is '0'..='9' | '.' | ')' }

  (digits, rest) = unicode.split_prefix_where(text, c => c.is_digit())
  is_number = not digits.is_empty() and rest.words().first() is some("." | ")")
  if is_number and rest[0] is '.' | ')' { rest[1..] } else { text }
}
