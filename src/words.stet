// Splits a step into words, and says which of them are names.
import unicode
import ./network { Asset, Network, has_key, name_prefix }
import ./vocabulary { Role, role_of }

pub type Meaning = name(Asset) | unknown_name | other(Role)

// A word or a punctuation mark. `start` is its offset in the step's bytes.
pub data Word { text: Text, start: Size, meaning: Meaning, follows_colon_or_dash: Bool }

pub fn Word.is_a(self, role: Role) -> Bool { @meaning == :other(role) }

pub fn Word.is_name(self) -> Bool { @meaning is not :other(_) }

// Whether the word is in this list from the vocabulary.
pub fn Word.is_among(self, list: Str) -> Bool { list.words().has(@text.lower_ascii()) }

// Whether the word stands for a valve or a pipe only if it's that one's own name.
pub spec fn is_truly_named(network: Network, word: Word) -> Bool {
  if word.meaning is :name(asset) {
    has_key(network.pipes, network.valves, asset, unicode.name_key(word.text))
  } else {
    true
  }
}

pub fn read(network: Network, step: Str) -> List<Word> {
  claim every word in result { is_truly_named(network, word) }

  var words = List<Word>()
  spans = split(step)
  for at, (start, end) in spans {
    text = step[start..end]
    next: Role = if spans.get(at + 1) is some((from, to)) { role_of(step[from..to]) } else { :stop }
    meaning: Meaning = if network.find(text) is some(asset) {
      :name(asset)
    } else if resembles_name(network, text) or stands_for_name(words, text, next) {
      :unknown_name
    } else if is_in_street_name(words, step[..start], text) {
      :other(:ordinary)
    } else {
      :other(role_of(text))
    }

    gap = step[if at > 0 { spans[at - 1].1 } else { 0 }..start]
    follows_colon_or_dash = gap.chars.any(c => c is ':' | '-' | '–' | '—')
    words.push(Word { text, start, meaning, follows_colon_or_dash })
  }

  words
}

// Returns the words of a street or a place, in the form in which a step's are compared with them.
// A last full stop, as in "Mill St.", is left for the sentence.
pub fn phrase_keys(phrase: Str) -> List<Text> {
  split(phrase.trim_suffix(".")).map(((start, end)) => unicode.name_key(phrase[start..end]))
}

fn keys_of(words: [Word]) -> List<Text> { words.map(word => unicode.name_key(word.text)) }

// Returns how many words the phrase has, if these words start with it, and otherwise 0.
pub fn phrase_size(phrase: Str, words: [Word]) -> Size {
  keys = phrase_keys(phrase)
  if keys_of(words.first_items(keys.size)) == keys { keys.size } else { 0 }
}

// Returns how many words the longest street that they start with has, or 0 if there's none.
pub fn street_size(network: Network, words: [Word]) -> Size {
  keys = keys_of(words.first_items(network.max_street_words))
  for size in reverse 1..keys.size + 1 {
    if network.has_street(keys[..size]) { return size }
  }

  0
}

// Whether this character ends a word even with no space beside it. No other one does, so V1-4 and
// V1.2 are each one word, and neither is taken for V1.
pub fn is_separator(c: Char) -> Bool {
  c.is_space() or c is ',' | ';' | ':' | '&' | '(' | ')' | '[' | ']' | '?' | '!'
}

// Returns where each word, and each mark that has a role, starts and ends.
fn split(step: Str) -> List<(Size, Size)> {
  var spans = List<(Size, Size)>(), start: Size = 0
  for (at, c) in unicode.char_indices(step) {
    if not is_separator(c) { continue }
    add_word(edit spans, step[start..at], start)
    start = at + c.utf8_size()
    if role_of(step[at..start]) != :ordinary { spans.push((at, start)) }
  }

  add_word(edit spans, step[start..], start)
  spans
}

// Adds the word without the quotes or other marks around it, and then its full stop if it has one.
fn add_word(edit spans: List<(Size, Size)>, text: Str, start: Size) {
  (leading, rest) = unicode.split_prefix_where(text, c => unicode.is_punctuation_or_symbol(c))
  word = unicode.trim_where(rest, c => unicode.is_punctuation_or_symbol(c))
  end = start + leading.size + word.size
  if not word.is_empty() { spans.push((start + leading.size, end)) }
  if text.find_last('.') is some(at) and (word.is_empty() or start + at >= end) {
    spans.push((start + at, start + at + 1))
  }
}

// A listed name may also be buried in a longer word, as in "cut-P3".
fn resembles_name(network: Network, text: Str) -> Bool {
  network.has_names_like(text)
    or unicode
      .split_where(text, c => unicode.is_punctuation_or_symbol(c))
      .any(piece => network.has_names_like(piece))
}

// Whether the word is where a name belongs, as in "Shut W2", "Open V1 and 2" or "Open V1 and Mill".
fn stands_for_name(earlier: [Word], text: Str, next: Role) -> Bool {
  if role_of(text) != :ordinary { return false }
  lead =
    earlier.last_where(word => word.meaning is not :other(:article | :filler)) else return false
  has_shape = name_prefix(text) is not none
  match lead.meaning {
    :other(:moves(_) | :works | :about_valves | :about_pipes) => has_shape and next != :about_site
    :other(:joins) => {
      item = earlier.last_where(word => word.meaning is not :other(:article | :filler | :joins))
      (item is some(word) and word.is_name())
        and (has_shape or text.chars.all(c => c.is_digit()) or next is :joins | :stop)
    }
    else => false
  }
}

// As in "Weir Close" or "in Main Street", but not "Check pressure: Close V4".
fn is_in_street_name(earlier: [Word], before: Str, text: Str) -> Bool {
  text is "Close" | "Main"
    and earlier.last() is some(word)
    and before[word.start + word.text.size..].is_blank()
    and word.is_a(:ordinary)
}
