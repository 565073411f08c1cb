// Tells the pipe that a verb acts on from one that's only mentioned, as a purpose or a place.
//
// "Open up the main at P5" opens a pipe. "Open the sluice to flush P5" opens something else, which
// may be a valve.
part of sentence

// Whether the first word is a verb that has a pipe for its object, or starts a subject that's one.
fn is_about_a_pipe(words: [Word]) -> Bool {
  // Unlike `find_head`, this stops at "off", which only says where in "Locate V4, off P5".
  head = words.find_where(word => not word.is_a(:filler) or starts_phrase(word)) else return false
  first = words[head]
  if first.is_a(:article) or is_pipe_word(first) { return starts_with_pipe(words[head..]) }
  if starts_phrase(first) and not first.is_among(vocabulary.conditions) { return false }

  // As in "cut into P5", "cut off P5" and "check that P5 is dry".
  has_particle = not is_position_word(first)
    and words.get(head + 1) is some(next)
    and (next.is_among(vocabulary.particles) or next.is_among("off that"))
  starts_with_pipe(words[if has_particle { head + 2 } else { head + 1 }..])
}

// As "P5", "the Mill Lane main" and "a section of P5" do, but not "the sluice north of P5".
fn starts_with_pipe(words: [Word]) -> Bool {
  pipe = words.find_where(word => is_pipe_word(word)) else return false
  var descriptions = 0
  for at, word in words[..pipe] {
    if word.is_among("of") and at > 0 and is_piece_of_pipe(words[at - 1]) {
      descriptions = 0
    } else if may_describe(words, at) {
      descriptions += 1
    } else if descriptions > 0
        or starts_phrase(word)
        or word.meaning is not :other(:article | :filler) {
      return false
    }
  }

  // A second word before a name may be one that leads to it, as in "the sluice nr P5".
  (descriptions <= 1 or not words[pipe].is_name()) and not only_describes(words, pipe)
}

fn may_describe(words: [Word], at: Size) -> Bool {
  word = words[at]
  if word.is_name() or word.meaning is :other(:article | :filler | :refers_back | :links) {
    return false
  }

  if not is_participle(word) { return not starts_phrase(word) }

  // "The existing main" is a pipe, and "the sluice feeding main P5" isn't.
  words.get(at - 1) is some(before) and (before.is_a(:article) or before.is_among("up"))
}

// As in "the P5 sluice" and "the main valve", but not "the P5 joint".
fn only_describes(words: [Word], pipe: Size) -> Bool {
  has_role(words[..pipe], :article)
    and words.get(pipe + 1) is some(next)
    and next.meaning is :other(:ordinary | :about_valves)
    and may_describe(words, pipe + 1)
    and not next.follows_break
    and not is_piece_of_pipe(next)
}

fn is_piece_of_pipe(word: Word) -> Bool {
  word.is_among(vocabulary.pieces_of_pipe) or word.text[0].is_digit()
}
