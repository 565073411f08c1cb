// What it is to have read every line of a text, as the claims state it.
part of lines

// Whether there's a Line for each line of the text, and the entries are all of their actions in
// order.
pub spec fn is_reading_of(network: Network, text: [u8], lines: [Line], entries: [Entry]) -> Bool {
  lines.size == text.parts('\n').size
    and entries == all_entries(network, lines)
    and are_numbered(lines)
    and every at, line in lines { is_read_from(network, text.parts('\n')[at], line) }
}

pub spec fn is_read_from(network: Network, typed: [u8], line: Line) -> Bool {
  opaque
  is_line_for(typed, line)
    and line.words == words_on(network, typed)
    and (if line.kind is :step(_) {
      sentence.untimed_words(network, line.body) returns _
        and line.words == sentence.untimed_words(network, line.body)
    } else {
      line.words == []
    })
    and sentence.actions(network, line.words) returns _
}

// Whether the body is all that was typed, but for spaces and a number or a heading's mark, and the
// line is a step unless it's empty or has that mark.
pub spec fn is_line_for(typed: [u8], line: Line) -> Bool {
  appears_at(typed, line.body, line.indent)
    and (every byte in typed[..line.indent] { not byte.is_letter() })
    and shows_no_ascii(typed[line.indent + line.body.size..])
    and match line.kind {
      :blank => line.body.size == 0
      :heading => any at in 0..line.indent {
        shows_no_ascii(typed[..at]) and appears_at(typed, "# ", at)
      }
      :step(_) => not typed.starts_with("# ")
    }
}

// This is as much as the proofs know about a run of spaces, which needn't be ASCII ones.
pub spec fn shows_no_ascii(bytes: [u8]) -> Bool {
  every byte in bytes { byte <= ' ' or byte >= 128 }
}

// A line's words depend on nothing but its own text.
pub spec fn words_on(network: Network, typed: [u8]) -> [Word] {
  opaque
  text = typed.utf8() else return []
  line = unread_line(text, 1)
  if line.kind is :step(_) { sentence.untimed_words(network, line.body) } else { [] }
}

pub spec fn are_numbered(lines: [Line]) -> Bool {
  every at, line in lines {
    if line.kind is :step(number) {
      number == lines[..at].count(earlier => earlier.kind is :step(_)) + 1
    }
  }
}

// All that each line says to do, line by line.
pub spec fn all_entries(network: Network, lines: [Line]) -> [Entry] {
  last = lines.last() else return []
  line = Size.of(lines.size - 1) else return []
  all_entries(network, lines[..line]) + on_line(line, sentence.actions(network, last.words))
}

pub spec fn on_line(line: Size, actions: [Action]) -> [Entry] {
  actions.map(action => Entry { line, action })
}

// Whether a move is of a valve whose own name is a word on its line.
pub spec fn is_named_on_its_line(network: Network, lines: [Line], entry: Entry) -> Bool {
  if entry.action is :move(valve, _) {
    entry.line < lines.size and any word in lines[entry.line].words {
      has_key(network.pipes, network.valves, :valve(valve), unicode.name_key(word.text))
    }
  } else {
    true
  }
}
