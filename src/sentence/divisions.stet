// The five ways in which a step is divided. Each answers a different question, and is safe only if
// it errs in its own direction, so one can't stand in for another.
//
// 1. A clause (`clauses`) is a verb with the names that it governs. Each name is judged once, in
//    its clause. A comma, "and" or "then" doesn't end one if a name comes next, since that name has
//    no other verb.
// 2. A part (`end_of_part`) is what the rule for plain commands speaks of. It only runs on between
//    two names. So "Warn residents, P5 permitting" is one clause but two parts, and the remark
//    stops a command that follows it.
//
// The other three look for a second instruction inside a clause. They can only add a doubt or open
// up a pipe, and never operate a valve.
//
// 3. An aside (`asides`) runs from a colon, a dash, a bracket or a new subject to the clause's end,
//    as in "Flush P3: grind the collar off". It's checked for a valve or a pipe that it doesn't
//    name.
// 4. Seams (`seams`) fall at nearly the same places, and at the "and" before a pipe. They give an
//    instruction an end as well as a start, so a later pipe's name can't cover for the main in "Cut
//    the High Street main and P5".
// 5. A verbless tail (`verbless_tail`) is the rest of a clause after a "then" or "do" that leads to
//    a name. Once a step has done some work, it keeps P3 from borrowing the harmless verb in "Cut
//    P5 and inspect it, then do P3".
part of sentence

// Returns where each clause starts and ends. One ends at a full stop, and at a comma, "and" or
// "then" that doesn't just lead to another name.
fn clauses(step: [Word]) -> List<(Size, Size)> {
  claim every span in result { is_clause(step, span.0, span.1) }
  claim result.size > 0 and result[0].0 == 0 and result[result.size - 1].1 == step.size
  claim every at in 1..result.size { result[at].0 == result[at - 1].1 + 1 }

  var clauses = List<(Size, Size)>(), start: Size = 0
  for at, word in step {
    invariant start <= at and starts_clause(step, start) and is_unbroken(step, start, at)

    if word.is_a(:stop) or (word.is_a(:joins) and not starts_with_name(step[at..])) {
      clauses.push((start, at))
      start = at + 1
    }
  }

  clauses.push((start, step.size))
  clauses
}

// A part ends at a full stop, and at a comma, "and" or "then" that isn't between two names.
fn end_of_part(step: [Word], start: Size) -> Size {
  proved require start <= step.size
  claim start <= result <= step.size and (result == step.size or ends_part(step, result))
  claim every at in start..result { not ends_part(step, at) }

  for at in start..step.size {
    if step[at].is_a(:stop) or (step[at].is_a(:joins) and not is_between_names(step, at)) {
      return at
    }
  }

  step.size
}

// In a valve's command, what follows a break is in the way already, unless it's inside a purpose.
fn Clause.asides(self) -> List<Clause> {
  claim if @is_bare_or_empty() { result.size == 0 }

  var asides = List<Clause>()
  is_command =
    (@kind is :command(..) and @names_own_valve()) or (@is_closing_up() and @in_the_way is none)
  for at in 1..@words.size {
    if is_command and not has_role(@words[..at], :to) { continue }
    if starts_remark(@words[at]) or @is_subject(at) {
      asides.push(Clause.new(@step, @start + at, @end(), none))
    }
  }

  asides
}

fn starts_remark(word: Word) -> Bool {
  word.follows_break and not word.is_name() and not word.text[0].is_digit()
}

// Whether this name starts an instruction of its own, though it seems to go on with a list, as V4
// does in "Don't shut V3, V4 must be closed".
fn Clause.is_subject(self, at: Size) -> Bool {
  [name, next, ..] = @words[at..] else return false
  if not name.is_name() { return false }
  gap = @words[..at].find_last_where(word => not word.is_a(:article) and not is_noun(word))
    else return false
  follows_pause = is_pause(@words[gap]) or @words[gap + 1..at + 1].any(word => word.follows_break)
  if next.is_among(vocabulary.obligations) { return follows_pause or @words[gap].is_a(:joins) }
  follows_pause and (next.is_a(:to) or (next.is_a(:links) and @kind is not :look))
}

// Returns the clause's two ends, and each place between them where another instruction may begin.
fn Clause.seams(self) -> List<Size> {
  is_plain_command = @kind is :command(..) and @names_own_valve() and @in_the_way is none
  var seams: List<Size> = [0]
  for at in 1..@words.size {
    // The brackets in a valve's place hold no instruction.
    if is_plain_command and not has_role(@words[..at], :to) { continue }
    if @is_seam(at) { seams.push(at) }
  }

  seams + [@words.size]
}

// The pipe is another one in "Cut the Mill Lane main and P3", but it's that main in "Cut the Mill
// Lane main, P5" and "Cut the Mill Lane main (pipe P5)".
fn Clause.is_seam(self, at: Size) -> Bool {
  if @is_subject(at) { return true }
  word = @words[at]
  next = @words[at..].first_where(later => not is_list_padding(later))
  if next?.meaning is some(:name(:pipe(_))) {
    word.is_a(:joins) and not is_pause(word)
  } else {
    starts_remark(word)
  }
}

// Returns what follows the last "then" or "do" that leads to a name and comes before this word. One
// within a command's list doesn't count, since "Shut V3, then V4" shuts both.
fn Clause.verbless_tail(self, at: Size) -> Clause? {
  list_end = if @kind is :command(_, end) { end } else { 0 }
  for lead in reverse list_end..at {
    if @words[lead].is_among(vocabulary.in_place_of_verb) and starts_with_name(@words[lead + 1..]) {
      words = @words[lead + 1..]
      return Clause {
        words,
        step: @step,
        start: @start + lead + 1,
        kind: kind_of(words),
        in_the_way: none,
      }
    }
  }

  none
}

// The full stop in "Mill St. in an emergency" or "Mill St., then" only shortens a word.
fn ends_sentence(step: [Word], at: Size) -> Bool {
  shortens_word = step[at].text == "."
    and step[..at].last() is some(before)
    and before.is_a(:ordinary)
    and before.text[0] is 'A'..='Z'
    and step.get(at + 1) is some(after)
    and after.text[0] is 'a'..='z' | ','
  step[at].is_a(:stop) and not shortens_word
}

// A full stop that doesn't end the sentence is read as a comma.
fn is_pause(word: Word) -> Bool { word.text is "," | "." }

fn is_comma(step: [Word], at: Int) -> Bool {
  step.get(at) is some(word) and is_pause(word) and not ends_sentence(step, at)
}
