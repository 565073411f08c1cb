// Why the drafted steps, once they're read back, leave every valve in its normal position.
part of reopening

spec fn is_at(word: Word, start: Int, end: Int) -> Bool {
  word.start == start and word.end() == end
}

spec fn has_role_if(word: Word, text: Str, role: Role) -> Bool {
  if word.text == text { word.is_a(role) } else { true }
}

spec fn knows_own_words(word: Word) -> Bool {
  has_role_if(word, "Open", :moves(:open))
    and has_role_if(word, "Shut", :moves(:shut))
    and has_role_if(word, "slowly", :filler)
    and has_role_if(word, ".", :stop)
}

proof fn own_words_are_understood(network: Network, word: Word) {
  require is_understood(network, word)
  claim knows_own_words(word)

  vocabulary.knows_drafted_words()
  prove not has_digit("Open")
    and not has_digit("Shut")
    and not has_digit("slowly")
    and not has_digit(".")
}

spec fn is_command_text(text: [u8], name: [u8], position: Position) -> Bool {
  text == if position == :open { "Open " + name + " slowly." } else { "Shut " + name + "." }
}

// Whether these are the words of the text, as far as their places go.
spec fn are_words_of(text: [u8], found: [Word]) -> Bool {
  (every word in found {
    appears_at(text, word.text, word.start) and is_trimmed(text, word.start, word.end())
  })
    and (every at in 0..found.size {
      every later in at + 1..found.size { found[at].end() <= found[later].start }
    })
}

spec fn is_covered(found: [Word], start: Int, end: Int) -> Bool {
  any word in found { word.start <= start and end <= word.end() }
}

// Letters that follow a space, and end at another or at the last full stop, are the next word.
proof fn next_word(text: [u8], found: [Word], index: Int, start: Int, end: Int) {
  require are_words_of(text, found) and is_covered(found, start, end) and 0 <= index <= found.size
  require if index == 0 {
    start == 0
  } else {
    found[index - 1].end() == start - 1 and text.get(start - 1) == ' '
  }

  require 0 <= start < end < text.size
    and (text[end] == ' ' or (text[end] == '.' and end + 1 == text.size))
  claim index < found.size
    and is_at(found[index], start, end)
    and found[index].text == text[start..end]

  prove every at, word in found {
    if word.start <= start and end <= word.end() { is_at(word, start, end) and at == index }
  } by {
    prove is_at(word, start, end) and at >= index
    prove found[index].start >= start
  }
}

proof fn only_a_stop_is_left(text: [u8], found: [Word], index: Int) {
  require are_words_of(text, found) and 0 < index <= found.size
  require found[index - 1].end() == text.size - 1 and text[text.size - 1] == '.'
  claim found.size == index or (found.size == index + 1 and found[index].text == ".")

  prove if found.size > index { is_at(found[index], text.size - 1, text.size) }
  prove if found.size > index + 1 { found[index + 1].start >= text.size }
}

pub proof fn command_is_bare(
  network: Network,
  valve: Size,
  position: Position,
  text: Str,
  found: [Word],
) {
  require valve < network.valves.size and is_ascii_name(network.valves[valve].name)
  require is_command_text(text, network.valves[valve].name, position)
  require found == words.read(network, text)
  claim is_bare_command(found, valve, position)

  end = 5 + network.valves[valve].name.size
  prove every word in found { knows_own_words(word) } by { own_words_are_understood(network, word) }
  prove are_words_of(text, found)
  prove words.is_unbroken(text, 0, 3) and words.is_unbroken(text, 5, end - 1)
  next_word(text, found, 0, 0, 4)
  next_word(text, found, 1, 5, end)
  prove found[1].text == network.valves[valve].name
  prove found[1].meaning == :name(:valve(valve))
  prove found[0].is_a(:moves(position))
  if position == :open {
    prove text[end..] == " slowly."
    prove words.is_unbroken(text, end + 1, end + 6)
    prove is_covered(found, end + 1, end + 7)
    next_word(text, found, 2, end + 1, end + 7)
    prove found[2].text == "slowly"
    only_a_stop_is_left(text, found, 3)
  } else {
    only_a_stop_is_left(text, found, 2)
  }
}
