// Tells the pipe that a verb acts on from one that's only mentioned, as a purpose or a place.
//
// "Open up the main at P5" opens a pipe. "Open the sluice to flush P5" opens something else, which
// may be a valve.
part of sentence

// Whether the first word is a verb that has a pipe for its object, or starts a subject that's one.
fn is_about_a_pipe(words: [Word]) -> Bool {
  head = words.find_where(word => not word.is_a(:filler) or starts_phrase(word)) else return false
  first = words[head]
  if first.is_a(:article) or is_pipe_word(first) { return starts_with_pipe(words[head..]) }
  if starts_phrase(first) and not first.is_among(vocabulary.conditions) { return false }

  // As in "cut into P5", "cut off P5" and "check that P5 is dry".
  has_particle = not is_position_word(first)
    and words.get(head + 1) is some(next)
    and (next.is_among(vocabulary.particles) or next.is_among("off that"))
  starts_with_pipe(words[if has_particle { head + 2 } else { head + 1 }..])
}

// As "P5", "the Mill Lane main" and "a section of P5" do, but not "the sluice north of P5".
fn starts_with_pipe(words: [Word]) -> Bool {
  pipe = words.find_where(word => is_pipe_word(word)) else return false
  var descriptions = 0
  for at, word in words[..pipe] {
    if word.is_among("of") and at > 0 and is_piece_of_pipe(words[at - 1]) {
      descriptions = 0
    } else if may_describe(words, at) {
      descriptions += 1
    } else if descriptions > 0
        or starts_phrase(word)
        or word.meaning is not :other(:article | :filler) {
      return false
    }
  }

  // A second word before a name may be one that leads to it, as in "the sluice nr P5".
  (descriptions <= 1 or not words[pipe].is_name()) and not only_describes(words, pipe)
}

fn may_describe(words: [Word], at: Size) -> Bool {
  word = words[at]
  if word.is_name() or word.meaning is :other(:article | :filler | :refers_back | :links) {
    return false
  }

  if not is_participle(word) { return not starts_phrase(word) }

  // "The existing main" is a pipe, and "the sluice feeding main P5" isn't.
  words.get(at - 1) is some(before) and (before.is_a(:article) or before.is_among("up"))
}

// As in "the P5 sluice" and "the main valve", but not "the P5 joint".
fn only_describes(words: [Word], pipe: Size) -> Bool {
  has_role(words[..pipe], :article)
    and words.get(pipe + 1) is some(next)
    and next.meaning is :other(:ordinary | :about_valves)
    and may_describe(words, pipe + 1)
    and not next.follows_break
    and not is_piece_of_pipe(next)
}

fn is_piece_of_pipe(word: Word) -> Bool {
  word.is_among(vocabulary.pieces_of_pipe) or word.text[0].is_digit()
}

// Whether a command opens a pipe, or a part of the site, as "Reopen Mill Lane above P5" does.
fn Clause.opens_pipe_or_site(self) -> Bool {
  if is_about_a_pipe(@words) or @is_about_site() { return true }
  pipe = @words.find_where(word => is_pipe_word(word)) else return false
  lead = find_lead(@words, pipe) else return false
  starts_phrase(@words[lead]) and Clause.new(@step, @start, @start + lead, none).is_about_site()
}

// As in "To flush P5 reopen them", but not "Cut P5 open" or "Break open the joint on P5".
fn Clause.may_move_other_than_pipe(self) -> Bool {
  if not names_pipe(@words) { return speaks_of_a_position(@words) }
  for at, word in @words {
    if not is_position_word(word) or is_about_a_pipe(@words[at..]) { continue }
    before = @words[..at].filter(earlier => earlier.meaning is not :other(:filler | :refers_back))
    if before is [verb] and verb.is_a(:works) { continue }
    has_object = word.meaning is :other(:moves(_))
      and @words.get(at + 1) is some(next)
      and (next.meaning is :other(:article | :refers_back) or next.is_among("both"))
    if has_object or not is_about_a_pipe(@words) { return true }
  }

  false
}

// Whether this "it" or "them" is a pipe, as in "cut it" and "expose P5 and grind it".
fn Clause.stands_for_pipe(self, at: Size) -> Bool {
  if not names_pipe(@step) { return false }
  if leads_work_to(@words[..at]) { return true }
  before = @step[..@start + at]
  for _, (start, end) in reverse clauses(before) {
    clause = before[start..end]
    if names_pipe(clause) and is_about_a_pipe(clause) { return true }
    if names_valve(clause) { break }
  }

  false
}

// Whether work is done on what follows these words, as it is after "cut" and "drill a hole in", but
// not after "remove the cap to wind".
fn leads_work_to(before: [Word]) -> Bool {
  before.any(word => word.meaning is :other(:works | :may_work))
    and before.last_where(word => not word.is_a(:filler)) is some(lead)
    and (lead.meaning is :other(:works | :may_work | :looks | :spares_pipes) or starts_phrase(lead))
}

// Whether the clause goes on with a list of valves to open, after a purpose or a place that ends
// with a pipe, as in "Open V2 on P3 and the Mill Lane sluice".
fn Clause.resumes_opening(self) -> Bool {
  if not (@item_before() is some(item) and is_pipe_word(item)) { return false }
  for _, (start, end) in reverse clauses(@step[..@start]) {
    earlier = Clause.new(@step, start, end, none)
    if earlier.kind is :unknown { continue }
    return earlier.kind is :command(:open, _) and earlier.names_own_valve()
  }

  false
}
