// Decides when a step is flagged "Name the valve", since it seems to operate one without saying
// which.
part of sentence

// The clause is judged as a whole, and so is each instruction that may be inside it.
fn Clause.needs_valve_named(self, asides: [Clause], follows_work: Bool) -> Bool {
  @lacks_valve()
    or asides.any(aside => aside.lacks_valve())
    or (follows_work and @verbless_tail(@words.size) is some(tail) and tail.lacks_valve())
}

// Judges one instruction, by the kind of verb that it starts with.
fn Clause.lacks_valve(self) -> Bool {
  if @is_closing_up() { return false }
  if @kind is :command(:shut, end) and names_pipe(@words[..end]) { return true }
  if @names_own_valve() or @has_unknown_name() { return false }
  says_valve = has_role(@words, :about_valves)
  match @kind {
    :command(:open, _) => says_valve or not @opens_pipe_or_site()
    :command(:shut, _) =>
      says_valve or @words.any(word => is_pipe_word(word)) or not @is_about_site()
    :prohibition => false
    :look | :harmless => says_valve and speaks_of_a_position(@words)
    :unknown if @refers_to_valve() or @is_unnamed_item() => true
    :unknown => says_valve or @may_move_other_than_pipe()
  }
}

// Whether a command opens a pipe, or a part of the site, as "Reopen Mill Lane above P5" does.
fn Clause.opens_pipe_or_site(self) -> Bool {
  if is_about_a_pipe(@words) or @is_about_site() { return true }
  pipe = @words.find_where(word => is_pipe_word(word)) else return false
  lead = find_lead(@words, pipe) else return false
  starts_phrase(@words[lead]) and Clause.new(@step, @start, @start + lead, none).is_about_site()
}

// As in "Open the hydrant" or "Close Mill Lane", but not "Open the bypass in Mill Lane".
fn Clause.is_about_site(self) -> Bool {
  landmark = if names_valve(@words) { @words.find_where(word => word.is_a(:locates)) } else { none }
  object = @words[..landmark else @words.size].filter(
    word => word.meaning is not :other(:moves(_) | :article | :filler)
  )
  site = object.find_where(word => word.is_a(:about_site)) else return false

  // In capitals, only its length tells "MILL LANE" from "BYPASS IN MILL LANE".
  is_street_name = object[..site].all(
    word => word.text[0] is 'A'..='Z' and (site == 1 or not is_in_capitals(word))
  )
  site == 0 or (site == object.size - 1 and is_street_name)
}

// As in "To flush P5 reopen them", but not "Cut P5 open" or "Break open the joint on P5".
fn Clause.may_move_other_than_pipe(self) -> Bool {
  if not names_pipe(@words) { return speaks_of_a_position(@words) }
  for at, word in @words {
    if not is_position_word(word) or is_about_a_pipe(@words[at..]) { continue }
    before = @words[..at].filter(earlier => earlier.meaning is not :other(:filler | :refers_back))
    if before is [verb] and verb.is_a(:works) { continue }
    has_object = word.meaning is :other(:moves(_))
      and @words.get(at + 1) is some(next)
      and (next.meaning is :other(:article | :refers_back) or next.is_among("both"))
    if has_object or not is_about_a_pipe(@words) { return true }
  }

  false
}

// As in "Locate V10 and wind it back".
fn Clause.refers_to_valve(self) -> Bool {
  if not @is_instruction() or not names_valve(@step) or names_valve(@words) { return false }
  for at, word in @words {
    if word.is_a(:refers_back) and not @stands_for_pipe(at) { return true }
  }

  false
}

// Whether this "it" or "them" is a pipe, as in "cut it" and "expose P5 and grind it".
fn Clause.stands_for_pipe(self, at: Size) -> Bool {
  if not names_pipe(@step) { return false }
  if leads_work_to(@words[..at]) { return true }
  before = @step[..@start + at]
  for _, (start, end) in reverse clauses(before) {
    clause = before[start..end]
    if names_pipe(clause) and is_about_a_pipe(clause) { return true }
    if names_valve(clause) { break }
  }

  false
}

// Whether work is done on what follows these words, as it is after "cut" and "drill a hole in", but
// not after "remove the cap to wind".
fn leads_work_to(before: [Word]) -> Bool {
  before.any(word => word.meaning is :other(:works | :may_work))
    and last_non_filler(before) is some(lead)
    and (lead.meaning is :other(:works | :may_work | :looks | :spares_pipes) or starts_phrase(lead))
}

// Whether the clause is an item with no name, in a list of things to operate or close up.
fn Clause.is_unnamed_item(self) -> Bool {
  is_listed = @listed_after() is some(item) and (item is :valve(_) or @follows_close_up())
  (is_listed or @resumes_opening())
    and speaks_of_a_position(@step[..@start])
    and not @is_about_site()
}

// Whether a "close up" comes before the clause, so that it may go on with that list.
fn Clause.follows_close_up(self) -> Bool {
  find_before_list(@step, @start) is some(verb) and says_close_up(@step, verb)
}

// Whether the clause goes on with a list of valves to open, after a purpose or a place that ends
// with a pipe, as in "Open V2 on P3 and the Mill Lane sluice".
fn Clause.resumes_opening(self) -> Bool {
  if not (@item_before() is some(item) and is_pipe_word(item)) { return false }
  for _, (start, end) in reverse clauses(@step[..@start]) {
    earlier = Clause.new(@step, start, end, none)
    if earlier.kind is :unknown { continue }
    return earlier.kind is :command(:open, _) and earlier.names_own_valve()
  }

  false
}
