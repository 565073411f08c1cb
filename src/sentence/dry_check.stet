// Reads a check such as "Confirm that P4 and P5 are isolated", wherever it stands in its clause.
part of sentence

fn is_checked_dry(words: [Word], pipe: Size) -> Bool {
  rest = words[pipe..]
  end = rest.find_where(word => not is_part_of_list(word)) else return false
  rest[end].is_among(vocabulary.before_dry)
    and rest[end + 1..].first_where(word => not word.is_a(:filler)) is some(state)
    and state.is_among(vocabulary.dry)
    and follows_check(words, pipe)
}

// The list may also go on with an earlier check, as P5 does in "Check V3 is shut and P5 is dry".
fn follows_check(words: [Word], name: Size) -> Bool {
  lead = find_before_list(words, name) else return false
  if ends_with_check(words[..if words[lead].is_among("that") { lead } else { lead + 1 }]) {
    return true
  }

  if not words[lead + 1].is_a(:joins) { return false }
  for end in 1..lead + 1 {
    if ends_with_check(words[..end]) { return true }
  }

  false
}

fn ends_with_check(words: [Word]) -> Bool {
  (words.last() is some(verb) and verb.is_among(vocabulary.checking_verbs))
    or (words.last_items(2) is [make, sure] and make.is_among("make") and sure.is_among("sure"))
}
