// Splits a step into words, and says which of them are names.
import unicode
import ./network { Asset, Network, Position, has_digit, has_key, name_prefix }
import ./vocabulary { Role, role_of }

pub type Meaning = name(Asset) | unknown_name | other(Role)

// A word or a punctuation mark. `start` is its offset in the step's bytes. A break is a colon, a
// dash or an opening bracket.
pub data Word { text: Text, start: Size, meaning: Meaning, follows_break: Bool } where text.size > 0

pub fn Word.is_a(self, role: Role) -> Bool { @meaning == :other(role) }

pub fn Word.is_name(self) -> Bool { @meaning is not :other(_) }

pub fn Word.position(self) -> Position? {
  if @meaning is :other(role) { role.position() } else { none }
}

// Whether the word is in this list from the vocabulary.
pub fn Word.is_among(self, list: Str) -> Bool { list.words().has(@text.lower_ascii()) }

// Whether the word stands for a valve or a pipe only if it's that one's own name.
pub spec fn is_truly_named(network: Network, word: Word) -> Bool {
  if word.meaning is :name(asset) {
    has_key(network.pipes, network.valves, asset, unicode.name_key(word.text))
  } else {
    true
  }
}

// Whether a listed name is taken as that name, and a word of the vocabulary keeps its role.
pub spec fn is_understood(network: Network, word: Word) -> Bool {
  listed = if has_digit(word.text) { network.assets.get(unicode.name_key(word.text)) } else { none }
  match word.meaning {
    :name(asset) => listed == asset
    :unknown_name => listed is none and (role_of(word.text) == :ordinary or has_digit(word.text))
    :other(role) => listed is none
      and (role == role_of(word.text)
        or (role == :ordinary and word.start > 0 and word.text is "Close" | "Main")
        or (role == :spares_pipes and word.text.lower_ascii() == "pressure"))
  }
}

pub spec fn is_letter_or_digit(byte: u8) -> Bool { byte.is_letter() or byte.is_digit() }

// Any byte that isn't ASCII may be part of a space.
pub spec fn may_separate(byte: u8) -> Bool {
  byte <= ' ' or byte >= 128 or byte is ',' | ';' | ':' | '&' | '(' | ')' | '[' | ']' | '?' | '!'
}

// Whether these bytes go from a letter or a digit to another with nothing to part them, as "V1-4"
// does.
pub spec fn is_unbroken(step: [u8], first: Int, last: Int) -> Bool {
  0 <= first <= last < step.size
    and is_letter_or_digit(step[first])
    and is_letter_or_digit(step[last])
    and every at in first..last { not may_separate(step[at]) }
}

// Whether these bytes have no space in them, and no full stop at the end of anything else.
pub spec fn is_trimmed(step: [u8], start: Int, end: Int) -> Bool {
  0 <= start < end <= step.size
    and (every at in start..end { step[at] != ' ' })
    and (end == start + 1 or step[end - 1] != '.')
}

pub spec fn Word.end(self) -> Int { @start + @text.size }

pub fn read(network: Network, step: Str) -> List<Word> {
  claim every word in result { is_truly_named(network, word) }
  claim every word in result { is_understood(network, word) }

  // A near miss, such as V99, is never taken for an ordinary word.
  claim every word in result {
    if network.has_names_like(word.text) { word.is_name() }
  }

  // Each word is the text at its place, in order.
  claim every word in result { appears_at(step, word.text, word.start) }

  claim every at in 1..result.size { result[at - 1].end() <= result[at].start }
  claim every word in result { is_trimmed(step, word.start, word.end()) }

  // No letter or digit is dropped, and no word is cut in two.
  claim every last in 0..step.size {
    every first in 0..=last {
      if is_unbroken(step, first, last) {
        any word in result { word.start <= first and last < word.end() }
      }
    }
  }

  var words = List<Word>()
  spans = split(step)
  for at, (start, end) in spans {
    invariant words.size == at
    invariant every done, word in words {
      word.start == spans[done].0 and word.end() == spans[done].1
    }

    text = step[start..end]
    next = if spans.get(at + 1) is some((from, to)) { step[from..to] } else { "." }
    meaning: Meaning = if network.find(text) is some(asset) {
      :name(asset)
    } else if resembles_name(network, text)
        or starts_split_name(network, text, next)
        or stands_for_name(words, text, role_of(next)) {
      :unknown_name
    } else if is_in_street_name(words, step[..start], text, role_of(next)) {
      :other(:ordinary)
    } else if starts_pressure_test(text, next, step[end..]) {
      :other(:spares_pipes)
    } else {
      :other(role_of(text))
    }

    gap = step[if at > 0 { spans[at - 1].1 } else { 0 }..start]
    follows_break = gap.chars.any(c => c is ':' | '-' | '–' | '—' | '(' | '[')
    words.push(Word { text, start, meaning, follows_break })
  }

  words
}

// Returns the words of a street or a place, in the form in which a step's are compared with them.
// A last full stop, as in "Mill St.", is left for the sentence.
pub fn phrase_keys(phrase: Str) -> List<Text> {
  split(phrase.trim_suffix(".")).map(((start, end)) => unicode.name_key(phrase[start..end]))
}

fn keys_of(words: [Word]) -> List<Text> { words.map(word => unicode.name_key(word.text)) }

pub spec fn is_phrase(phrase: Str, words: [Word]) -> Bool {
  words.map(word => unicode.name_key(word.text)) == phrase_keys(phrase)
}

pub spec fn is_street(network: Network, words: [Word]) -> Bool {
  network.has_street(words.map(word => unicode.name_key(word.text)))
}

// Returns how many words the phrase has, if these words start with it, and otherwise 0.
pub fn phrase_size(phrase: Str, words: [Word]) -> Size {
  claim result == 0 or (result <= words.size and is_phrase(phrase, words[..result]))

  keys = phrase_keys(phrase)
  if keys_of(words.first_items(keys.size)) == keys { keys.size } else { 0 }
}

// Returns how many words the longest street that they start with has, or 0 if there's none.
pub fn street_size(network: Network, words: [Word]) -> Size {
  claim result == 0 or (result <= words.size and is_street(network, words[..result]))

  keys = keys_of(words.first_items(network.max_street_words))
  for size in reverse 1..keys.size + 1 {
    if network.has_street(keys[..size]) { return size }
  }

  0
}

// The same, but the street may be the owner of what follows, as in "High Street's main".
pub fn mentioned_street_size(network: Network, words: [Word]) -> Size {
  keys = keys_of(words.first_items(network.max_street_words))
  for size in reverse 1..keys.size + 1 {
    owner = keys[..size - 1] + [Text(keys[size - 1].trim_suffix("'s").trim_suffix("’s"))]
    if network.has_street(keys[..size]) or network.has_street(owner) { return size }
  }

  0
}

// Whether this character ends a word even with no space beside it. No other one does, so V1-4 and
// V1.2 are each one word, and neither is taken for V1.
pub fn is_separator(c: Char) -> Bool {
  c.is_space() or c is ',' | ';' | ':' | '&' | '(' | ')' | '[' | ']' | '?' | '!'
}

// Returns where each word, and each mark that has a role, starts and ends.
fn split(step: Str) -> List<(Size, Size)> {
  claim are_in_order(result, step.size) and keep_words_whole(result, step, step.size)
  claim every span in result { is_trimmed(step, span.0, span.1) }

  var spans = List<(Size, Size)>(), start: Size = 0
  spec var done = 0
  for (at, c) in unicode.char_indices(step) {
    invariant start <= step.size
      and are_in_order(spans, start)
      and keep_words_whole(spans, step, start)
    invariant every span in spans { is_trimmed(step, span.0, span.1) }
    invariant every since in start..done { step[since] != ' ' }
    invariant start <= done <= step.size
    invariant start == 0 or may_separate(step[start - 1])

    prove at == done
    spec done = at + c.utf8_size()
    if not is_separator(c) { continue }
    add_word(edit spans, step[start..at], start)
    prove every span in spans { is_trimmed(step, span.0, span.1) }
    prove c == ' ' or is_trimmed(step, at, done)
    prove role_of(" ") == :ordinary
    prove if c == ' ' { step[at..at + 1] == " " }
    start = at + c.utf8_size()
    if role_of(step[at..start]) != :ordinary { spans.push((at, start)) }
  }

  add_word(edit spans, step[start..], start)
  spans
}

// Adds the word without the quotes or other marks around it, and then its full stop if it has one.
fn add_word(edit spans: List<(Size, Size)>, text: Str, start: Size) {
  proved require are_in_order(spans, start)
  claim are_in_order(spans, start + text.size) and (old spans).is_prefix_of(spans)
  claim every span in spans[old spans.size..] {
    start <= span.0 and (span.1 == span.0 + 1 or text.get(span.1 - 1 - start) != '.')
  }

  claim every at, byte in text.bytes {
    if is_letter_or_digit(byte) {
      spans.size > old spans.size
        and spans[old spans.size].0 <= start + at < spans[old spans.size].1
    }
  }

  leading = leading_marks(text)
  word = without_trailing_marks(text[leading.size..])
  end = start + leading.size + word.size
  if not word.is_empty() { spans.push((start + leading.size, end)) }
  if text.find_last('.') is some(at) and (word.is_empty() or start + at >= end) {
    spans.push((start + at, start + at + 1))
  }
}

fn is_mark(c: Char) -> Bool {
  claim if c is 'a'..='z' | 'A'..='Z' | '0'..='9' { not result }
  claim if c == '.' { result }

  unicode.is_punctuation_or_symbol(c)
}

fn leading_marks(text: Str) -> Str {
  claim text.starts_with(result) and every byte in result.bytes { not is_letter_or_digit(byte) }

  unicode.split_prefix_where(text, c => is_mark(c)).0
}

fn without_trailing_marks(text: Str) -> Str {
  claim text.starts_with(result) and (result.size == 0 or result[result.size - 1] != '.')
  claim every byte in text.bytes[result.size..] { not is_letter_or_digit(byte) }

  unicode.split_suffix_where(text, c => is_mark(c)).0
}

// A listed name may also be buried in a longer word, as in "cut-P3".
fn resembles_name(network: Network, text: Str) -> Bool {
  if not has_digit(text) { return false }
  network.has_names_like(text)
    or unicode
      .split_where(text, c => unicode.is_punctuation_or_symbol(c))
      .any(piece => network.has_names_like(piece))
}

// As the "V" of "V 3" does.
fn starts_split_name(network: Network, text: Str, next: Str) -> Bool {
  role_of(text) == :ordinary
    and next.get(0) is some('0'..='9')
    and network.has_names_like("{text}{next}")
}

// Whether the word is where a name belongs, as in "Shut W2", "Open V1 and 2" or "Open V1 and Mill".
fn stands_for_name(earlier: [Word], text: Str, next: Role) -> Bool {
  if role_of(text) != :ordinary { return false }
  lead =
    earlier.last_where(word => word.meaning is not :other(:article | :filler)) else return false
  has_shape = name_prefix(text) is not none
  match lead.meaning {
    :other(:moves(_) | :works | :about_valves | :about_pipes) => has_shape and next != :about_site
    :other(:joins) => {
      item = earlier.last_where(word => word.meaning is not :other(:article | :filler | :joins))
      (item is some(word) and word.is_name())
        and (has_shape or text.chars.all(c => c.is_digit()) or next is :joins | :stop)
    }
    else => false
  }
}

// As in "Weir Close" or "in Main Street", but not "Check pressure Close valve V4".
fn is_in_street_name(earlier: [Word], before: Str, text: Str, next: Role) -> Bool {
  text is "Close" | "Main"
    and earlier.last() is some(word)
    and before[word.start + word.text.size..].is_blank()
    and word.is_a(:ordinary)
    and not (text == "Close" and word.text[0] is 'a'..='z' and next is :about_valves | :article)
}

// "Pressure" is only a verb when nothing but spaces parts it from "test".
fn starts_pressure_test(text: Str, next: Str, rest: Str) -> Bool {
  text.lower_ascii() == "pressure"
    and next.lower_ascii() == "test"
    and unicode.trim(rest).starts_with(next)
}

spec fn are_in_order(spans: [(Size, Size)], limit: Int) -> Bool {
  (every span in spans { span.0 < span.1 <= limit })
    and every at in 1..spans.size { spans[at - 1].1 <= spans[at].0 }
}

spec fn keep_words_whole(spans: [(Size, Size)], step: [u8], done: Int) -> Bool {
  every last in 0..done {
    every first in 0..=last {
      if is_unbroken(step, first, last) {
        any span in spans { span.0 <= first and last < span.1 }
      }
    }
  }
}
