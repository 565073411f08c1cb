// What kind of word something is. The other parts share these tests, and none of them gives a flag.
part of sentence

fn has_role(words: [Word], role: Role) -> Bool { words.any(word => word.is_a(role)) }

// The head is the first word that isn't a filler, as "shut" is in "Now slowly shut V1".
fn find_head(words: [Word]) -> Size? { words.find_where(word => not word.is_a(:filler)) }

fn head_of(words: [Word]) -> read Word? { words[try find_head(words)] }

fn last_non_filler(words: [Word]) -> read Word? { words.last_where(word => not word.is_a(:filler)) }

fn names_valve(words: [Word]) -> Bool { words.any(word => word.meaning is :name(:valve(_))) }

fn names_pipe(words: [Word]) -> Bool { words.any(word => word.meaning is :name(:pipe(_))) }

fn is_pipe_word(word: Word) -> Bool { word.meaning is :name(:pipe(_)) | :other(:about_pipes) }

fn is_noun(word: Word) -> Bool {
  word.is_a(:about_pipes) or word.is_among(vocabulary.valve_nouns)
}

fn is_in_capitals(word: Word) -> Bool { word.text.bytes.all(byte => byte is 'A'..='Z') }

fn is_position_word(word: Word) -> Bool { word.position() is not none }

fn speaks_of(words: [Word], position: Position) -> Bool {
  words.any(word => word.position() == position)
}

fn speaks_of_a_position(words: [Word]) -> Bool { words.any(word => is_position_word(word)) }

// "Cutting" and "replacing" don't start an instruction.
fn is_verb(word: Word) -> Bool {
  match word.meaning {
    :other(:moves(_) | :looks | :spares_pipes) => true
    :other(:works | :may_work) => not word.text.lower_ascii().ends_with("ing")
    else => false
  }
}

fn starts_with_verb(words: [Word]) -> Bool {
  claim result == has_verb_first(words)

  head_of(words) is some(first) and is_verb(first)
}

fn is_participle(word: Word) -> Bool {
  word.is_a(:ordinary) and word.text.lower_ascii().ends_with("ing")
}

// Whether the word starts a phrase that says where, when, how or why.
fn starts_phrase(word: Word) -> Bool {
  word.meaning is :other(:to | :concerns | :locates | :reorders | :hedges | :joins)
    or word.is_among(vocabulary.before_name)
    or word.is_among(vocabulary.particles)
    or word.is_among(vocabulary.other_links)
    or is_participle(word)
}

// Whether the word that leads to a verb forbids it, as in "Do not open V3" and "Do not open or shut
// V3". `before` is all that comes before the verb.
fn forbids(lead: Word, before: [Word]) -> Bool {
  lead.is_a(:negates) or (lead.is_among(vocabulary.alternatives) and has_role(before, :negates))
}
