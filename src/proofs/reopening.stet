// Why the drafted steps, once they're read back, leave every pipe closed up and every valve in its
// normal position.
part of reopening

spec fn is_at(word: Word, start: Int, end: Int) -> Bool {
  word.start == start and word.end() == end
}

spec fn has_role_if(word: Word, text: Str, role: Role) -> Bool {
  if word.text == text { word.is_a(role) } else { true }
}

spec fn knows_own_words(word: Word) -> Bool {
  has_role_if(word, "Open", :moves(:open))
    and has_role_if(word, "Shut", :moves(:shut))
    and (word.start > 0 or has_role_if(word, "Close", :moves(:shut)))
    and has_role_if(word, "up", :filler)
    and has_role_if(word, "slowly", :filler)
    and has_role_if(word, ".", :stop)
}

proof fn own_words_are_understood(network: Network, word: Word) {
  require is_understood(network, word)
  claim knows_own_words(word)

  vocabulary.knows_drafted_words()
}

spec fn is_command_text(text: [u8], name: [u8], position: Position) -> Bool {
  text == if position == :open { "Open " + name + " slowly." } else { "Shut " + name + "." }
}

// Whether these are the words of the text, as far as their places go.
spec fn are_words_of(text: [u8], found: [Word]) -> Bool {
  (every word in found {
    appears_at(text, word.text, word.start) and is_trimmed(text, word.start, word.end())
  })
    and (every at in 0..found.size {
      every later in at + 1..found.size { found[at].end() <= found[later].start }
    })
}

spec fn is_covered(found: [Word], start: Int, end: Int) -> Bool {
  any word in found { word.start <= start and end <= word.end() }
}

// Letters that follow a space, and end at another or at the last full stop, are the next word.
proof fn next_word(text: [u8], found: [Word], index: Int, start: Int, end: Int) {
  require are_words_of(text, found) and is_covered(found, start, end) and 0 <= index <= found.size
  require if index == 0 {
    start == 0
  } else {
    found[index - 1].end() == start - 1 and text.get(start - 1) == ' '
  }

  require 0 <= start < end < text.size
    and (text[end] == ' ' or (text[end] == '.' and end + 1 == text.size))
  claim index < found.size
    and is_at(found[index], start, end)
    and found[index].text == text[start..end]
}

proof fn only_a_stop_is_left(text: [u8], found: [Word], index: Int) {
  require are_words_of(text, found) and 0 < index <= found.size
  require found[index - 1].end() == text.size - 1 and text[text.size - 1] == '.'
  claim found.size == index or (found.size == index + 1 and found[index].text == ".")
}

pub proof fn command_is_bare(
  network: Network,
  valve: Size,
  position: Position,
  text: Str,
  found: [Word],
) {
  require valve < network.valves.size and is_ascii_name(network.valves[valve].name)
  require is_command_text(text, network.valves[valve].name, position)
  require found == sentence.untimed_words(network, text)
  claim is_bare_command(found, valve, position)

  prove not text.has(':') and found == words.read(network, text)

  end = 5 + network.valves[valve].name.size
  prove every word in found { knows_own_words(word) } by { own_words_are_understood(network, word) }
  prove are_words_of(text, found)
  prove words.is_unbroken(text, 0, 3) and words.is_unbroken(text, 5, end - 1)
  next_word(text, found, 0, 0, 4)
  next_word(text, found, 1, 5, end)
  prove found[1].text == network.valves[valve].name

  // So the second word is the valve.
  prove found[1].meaning == :name(:valve(valve))

  // And the first is the verb that puts it back.
  prove found[0].is_a(:moves(position))
  if position == :open {
    prove text[end..] == " slowly."
    prove words.is_unbroken(text, end + 1, end + 6)

    // The third word is "slowly".
    next_word(text, found, 2, end + 1, end + 7)
    only_a_stop_is_left(text, found, 3)
  } else {
    // A shutting ends at the name.
    only_a_stop_is_left(text, found, 2)
  }
}

proof fn closing_is_bare(network: Network, pipe: Size, text: Str, found: [Word]) {
  require is_closing_for(network, text, pipe) and is_ascii_name(network.pipes[pipe].name)
  require found == sentence.untimed_words(network, text)
  claim is_bare_closing(found, pipe)

  prove not text.has(':') and found == words.read(network, text)

  end = 9 + network.pipes[pipe].name.size
  prove every word in found { knows_own_words(word) } by { own_words_are_understood(network, word) }
  prove are_words_of(text, found)
  prove words.is_unbroken(text, 0, 4) and words.is_unbroken(text, 6, 7)
  prove words.is_unbroken(text, 9, end - 1)
  next_word(text, found, 0, 0, 5)
  next_word(text, found, 1, 6, 8)
  next_word(text, found, 2, 9, end)
  prove found[0].text.lower_ascii() == "close" and found[1].text.lower_ascii() == "up"
  prove found[2].text == network.pipes[pipe].name
  only_a_stop_is_left(text, found, 3)
}

spec fn is_closing_for(network: Network, step: [u8], pipe: Size) -> Bool {
  pipe < network.pipes.size and step == "Close up " + network.pipes[pipe].name + "."
}

spec fn is_command_for(network: Network, step: [u8], valve: Size) -> Bool {
  valve < network.valves.size
    and is_command_text(step, network.valves[valve].name, network.valves[valve].normal)
}

spec fn are_commands_for(network: Network, steps: [Text], procedure: Procedure) -> Bool {
  (every step in steps {
    (any valve in procedure.left_out { is_command_for(network, step, valve) })
      or any open in procedure.left_open { is_closing_for(network, step, open.pipe) }
  })
    and (every valve in procedure.left_out {
      any step in steps { is_command_for(network, step, valve) }
    })
    and every open in procedure.left_open {
      any step in steps { is_closing_for(network, step, open.pipe) }
    }
}

spec fn is_addition(added: [u8], steps: [Text]) -> Bool {
  added == "\n# Reopening\n" + steps.join("\n") or added == "\n\n# Reopening\n" + steps.join("\n")
}

proof fn lines_are_added(text: [u8], added: [u8], steps: [Text]) {
  require steps.size > 0 and is_addition(added, steps)
  require every step in steps { not step.bytes.has('\n') }
  claim (text + added).parts('\n') == text.parts('\n') + ["# Reopening"] + steps
    or (text + added).parts('\n') == text.parts('\n') + ["", "# Reopening"] + steps

  section = "# Reopening".bytes + ['\n'] + steps.join("\n")
  if added == "\n# Reopening\n" + steps.join("\n") {
    prove text + added == text + ['\n'] + section
  } else {
    parts_join("", '\n', section)
  }
}

spec fn is_restored_by(network: Network, line: Line, valve: Size) -> Bool {
  valve < network.valves.size
    and sentence.actions(network, line.words) == [:move(valve, network.valves[valve].normal)]
}

spec fn is_closed_by(network: Network, line: Line, pipe: Size) -> Bool {
  sentence.actions(network, line.words) == [:close_up(pipe)]
}

spec fn puts_back(network: Network, line: Line) -> Bool {
  (any valve in 0..network.valves.size { is_restored_by(network, line, valve) })
    or any pipe in 0..network.pipes.size { is_closed_by(network, line, pipe) }
}

proof fn same_words_give_same_entries(network: Network, before: [Line], after: [Line]) {
  require before.size <= after.size <= 1 << 48
  require every at, line in after {
    if at < before.size {
      line.words == before[at].words
    } else {
      sentence.actions(network, line.words).size == 0
    }
  }

  claim all_entries(network, after) == all_entries(network, before)
  decreases after.size

  if after.size > 0 {
    same_words_give_same_entries(
      network,
      before[..min(before.size, after.size - 1)],
      after[..after.size - 1],
    )
  }
}

proof fn last_lines_restore(network: Network, lines: [Line], first: Int, valve: Size) {
  require 0 <= first <= lines.size <= 1 << 48 and valve < network.valves.size
  require every at in first..lines.size { puts_back(network, lines[at]) }
  require ends_normal(network, lines[..first], valve)
    or any at in first..lines.size { is_restored_by(network, lines[at], valve) }
  claim ends_normal(network, lines, valve)
  decreases lines.size

  last = lines.size - 1
  if first <= last and not is_restored_by(network, lines[last], valve) {
    last_lines_restore(network, lines[..last], first, valve)
  }
}

proof fn last_lines_close(network: Network, lines: [Line], first: Int, pipe: Size) {
  require 0 <= first <= lines.size <= 1 << 48
  require every at in first..lines.size { puts_back(network, lines[at]) }
  require ends_closed(network, lines[..first], pipe)
    or any at in first..lines.size { is_closed_by(network, lines[at], pipe) }
  claim ends_closed(network, lines, pipe)
  decreases lines.size

  last = lines.size - 1
  if first <= last and not is_closed_by(network, lines[last], pipe) {
    last_lines_close(network, lines[..last], first, pipe)
  }
}

spec fn ends_closed(network: Network, lines: [Line], pipe: Size) -> Bool {
  not is_open(all_entries(network, lines), pipe)
}

spec fn ends_normal(network: Network, lines: [Line], valve: Size) -> Bool {
  valve < network.valves.size
    and positions_after(network, all_entries(network, lines))[valve] == network.valves[valve].normal
}

proof fn command_restores(network: Network, typed: [u8], line: Line, valve: Size) {
  require is_read_from(network, typed, line) and is_command_for(network, typed, valve)
  require is_ascii_name(network.valves[valve].name)
  claim is_restored_by(network, line, valve)

  command_is_bare(network, valve, network.valves[valve].normal, line.body, line.words)
}

proof fn command_closes(network: Network, typed: [u8], line: Line, pipe: Size) {
  require is_read_from(network, typed, line) and is_closing_for(network, typed, pipe)
  require is_ascii_name(network.pipes[pipe].name)
  claim is_closed_by(network, line, pipe)

  closing_is_bare(network, pipe, line.body, line.words)
}

proof fn heading_does_nothing(network: Network, typed: [u8], line: Line) {
  require is_read_from(network, typed, line) and (typed == "" or typed == "# Reopening")
  claim sentence.actions(network, line.words).size == 0
}

pub proof fn draft_restores(
  network: Network,
  text: Str,
  before: Procedure,
  steps: [Text],
  added: Str,
  after: Procedure,
) {
  require follows_from(network, text, before) and have_ascii_names(network, before)
  require are_commands_for(network, steps, before) and steps.size > 0 and is_addition(added, steps)
  require follows_from(network, text + added, after)
  claim after.left_out == [] and after.left_open == []

  lines_are_added(text, added, steps)
  typed = (text + added).parts('\n')
  first = after.lines.size - steps.size

  // The lines before the steps do just what they did.
  prove every at, line in before.lines { after.lines[at].words == line.words } by {
    prove is_read_from(network, typed[at], line)
      and is_read_from(network, typed[at], after.lines[at])
  }

  prove every at in before.lines.size..first {
    sentence.actions(network, after.lines[at].words).size == 0
  } by {
    heading_does_nothing(network, typed[at], after.lines[at])
  }

  same_words_give_same_entries(network, before.lines, after.lines[..first])

  // Each step puts its valve back.
  prove every at, step in steps {
    every valve in before.left_out {
      if is_command_for(network, step, valve) {
        is_restored_by(network, after.lines[first + at], valve)
      }
    }
  } by {
    command_restores(network, step, after.lines[first + at], valve)
  }

  // Or else it closes up its pipe.
  prove every at, step in steps {
    every open in before.left_open {
      if is_closing_for(network, step, open.pipe) {
        is_closed_by(network, after.lines[first + at], open.pipe)
      }
    }
  } by {
    command_closes(network, step, after.lines[first + at], open.pipe)
  }

  prove every at in first..after.lines.size { puts_back(network, after.lines[at]) }
  prove every open in after.left_open { ends_closed(network, after.lines, open.pipe) } by {
    last_lines_close(network, after.lines, first, open.pipe)
  }

  prove every valve in 0..network.valves.size { ends_normal(network, after.lines, valve) } by {
    last_lines_restore(network, after.lines, first, valve)
  }

  prove if after.left_out.size > 0 {
    after.left_out.has(after.left_out[0]) and ends_normal(network, after.lines, after.left_out[0])
  }
}
