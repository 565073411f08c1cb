// Decides whether a harmless verb reaches a name further on in its clause.
//
// In "Leave V10 shut while you grind through P3", it's "grind" that leads to P3, and "Leave" says
// nothing for it. This only lists the leads that are harmless.
part of sentence

fn has_harmless_lead(words: [Word], name: Size) -> Bool {
  at = find_lead(words, name) else return false
  match words[at].meaning {
    :other(:looks | :spares_pipes | :about_site) => true
    :other(:concerns | :locates | :reorders | :hedges | :to | :joins) => true
    // As in "the shut valve V4" and "Do not open V4". No filler is passed over, since "Do not fully
    // open V4" may have the crew open it a little.
    :other(:moves(_) | :describes(_)) =>
      words.get(at - 1) is some(lead) and (lead.is_a(:article) or forbids(lead, words[..at]))
    else => words[at].is_among(vocabulary.before_name)
  }
}

// Returns the position of the word before the name's list, as "at" is in "at the new valves V1 and
// V2".
fn find_lead(words: [Word], name: Size) -> Size? {
  for at in reverse 0..name {
    word = words[at]
    is_in_list = word.is_name()
      or word.meaning is :other(:article | :filler)
      or word.is_among(vocabulary.particles)
      or is_noun(word)
      or is_description(words, at)
      or (word.is_a(:joins) and is_between_names(words, at))
    if not is_in_list { return at }
  }

  none
}

// As in "the new P3", "Locate boundary valve V10" or "cracking pressure test valve V3", but not
// "while grinding pipe P3".
fn is_description(words: [Word], at: Size) -> Bool {
  is_testing = words[at].is_among(vocabulary.testing)
  if not (words[at].is_a(:ordinary) or is_testing) or words[at].follows_break { return false }
  before = last_non_filler(words[..at]) else return false
  match before.meaning {
    :other(:article) => true
    :name(_) | :other(:to | :reorders | :hedges) => false
    else => not before.is_among("by")
      and words.get(at + 1) is some(next)
      and (is_noun(next) or (is_testing and next.is_among("test")))
  }
}
