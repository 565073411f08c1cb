// Reads a check of a valve, such as "Make sure V3 is open", or of a pipe.
part of sentence

// A crew that's told to "make sure V3 is open" will open it, so that has to be so already.
fn Clause.use_in_look(self) -> Use {
  if @is_negated_check() or is_shut_in_part(@statement()) { return :unclear }
  match (speaks_of(@words, :open), speaks_of(@words, :shut)) {
    (false, false) => if has_role(@words, :links) { :unclear } else { :mentions }
    (true, true) => :unclear
    (true, false) => :confirms(:open)
    (false, true) => :confirms(:shut)
  }
}

// Returns the clause without an ending that only says why or how long, and has no valve or
// position in it, as in "Leave V10 shut so that the zones can't mix".
fn Clause.statement(self) -> [Word] {
  last = @words.find_last_where(word => word.meaning is :name(:valve(_)) or is_position_word(word))
    else return @words
  for at in last..@words.size {
    is_purpose = @words[at].is_a(:to) and starts_with_verb(@words[at + 1..])
    if is_purpose or @words[at].is_among(vocabulary.ends_statement) { return @words[..at] }
  }

  @words
}

// "Not" and "never" put a position in doubt from anywhere in the clause, as they do a command. A
// denial such as "can't" is common in a reason, so it only counts in the statement. There it needs
// no position after a checking verb, as in "Check V10 isn't off".
fn Clause.is_negated_check(self) -> Bool {
  if speaks_of_a_position(@words) {
    return has_role(@words, :negates) or has_denial(@statement())
  }

  @words.find_where(word => word.meaning is :name(:valve(_))) is some(valve)
    and follows_check(@words, valve)
    and has_denial(@statement())
}

fn has_denial(words: [Word]) -> Bool {
  pieces = split_at_hyphens(words)
  for at, piece in pieces {
    if piece.ends_with("n't") or piece.ends_with("n’t") { return true }
    if vocabulary.denials.words().has(piece) { return true }
    if piece == "no" and pieces.get(at + 1) is some("longer") { return true }
  }

  false
}

// As in "half-closed" and "50% shut", but not "shut for half an hour".
fn is_shut_in_part(words: [Word]) -> Bool {
  pieces = split_at_hyphens(words).filter(piece => piece is not "of" | "a" | "an" | "the")
  if not pieces.any(piece => says_shut(piece)) { return false }
  for at, piece in pieces {
    if piece == "part" and pieces.get(at - 1) is some("as") { continue }
    next = pieces.get(at + 1) else ""
    if vocabulary.role_of(piece) == :partly and not vocabulary.of_time.words().has(next) {
      return true
    }

    // Elsewhere these may be part of a place, as in "Third Avenue".
    if vocabulary.degrees.words().has(piece) and (says_shut(next) or next is "" | "way" | "only") {
      return true
    }

    if piece.get(0) is some('0'..='9') and says_shut(next) { return true }
  }

  false
}

fn says_shut(piece: Str) -> Bool { vocabulary.role_of(piece).position() == :shut }

// Returns the words in lower case. A name stays whole.
fn split_at_hyphens(words: [Word]) -> List<Text> {
  words.flat_map(word => {
    text = word.text.lower_ascii()
    if word.is_name() { List.filled(1, text) } else { text.split('-').map(piece => Text(piece)) }
  })
}

// As in "Confirm that P4 and P5 are isolated", wherever that stands in its clause.
fn is_checked_dry(words: [Word], pipe: Size) -> Bool {
  rest = words[pipe..]
  end = rest.find_where(word => not is_part_of_list(word)) else return false
  rest[end].is_among(vocabulary.before_dry)
    and head_of(rest[end + 1..]) is some(state)
    and state.is_among(vocabulary.dry)
    and follows_check(words, pipe)
}

// Whether the name is in a list after a verb such as "check". The list may also go on with an
// earlier check, as P5 does in "Check V3 is shut and P5 is dry".
fn follows_check(words: [Word], name: Size) -> Bool {
  lead = find_before_list(words, name) else return false
  if ends_with_check(words[..if words[lead].is_among("that") { lead } else { lead + 1 }]) {
    return true
  }

  if not words[lead + 1].is_a(:joins) { return false }
  for end in 1..lead + 1 {
    if ends_with_check(words[..end]) { return true }
  }

  false
}

fn ends_with_check(words: [Word]) -> Bool {
  (words.last() is some(verb) and verb.is_among(vocabulary.checking_verbs))
    or (words.last_items(2) is [make, sure] and make.is_among("make") and sure.is_among("sure"))
}
