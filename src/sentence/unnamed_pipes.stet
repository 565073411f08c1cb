// Finds work on a pipe that its clause doesn't name. The step is then flagged "Name the pipe", or
// each pipe that it names elsewhere counts as opened up, or both.
part of sentence

fn Clause.needs_pipe_named(self, network: Network, asides: [Clause]) -> Bool {
  @lacks_pipe() or asides.any(aside => aside.lacks_pipe()) or @works_on_street(network)
}

fn Clause.opens_up_every_pipe(self, asides: [Clause]) -> Bool {
  @refers_to_pipes() or asides.any(aside => aside.may_open_up_pipes())
}

// In "Cut P5 and the High Street main", the main isn't P5.
fn Clause.lacks_pipe(self) -> Bool {
  @works_on_unnamed_pipe() and (not names_pipe(@step) or @listed_after() is some(:pipe(_)))
}

// Whether the clause seems to open up a pipe, and doesn't name one itself.
fn Clause.works_on_unnamed_pipe(self) -> Bool {
  if names_pipe(@words) or @has_unknown_name() { return false }
  says_pipe = has_role(@words, :about_pipes) and not @names_own_valve()
  @has_work() or (says_pipe and (@kind is :unknown or @may_have_work() or @says_to_open()))
}

fn Clause.says_to_open(self) -> Bool { @kind is not :prohibition and speaks_of(@words, :open) }

// As in "Locate P3 and cut it" or "Expose P3 and take out the split length", where every pipe in
// the step counts as opened up.
fn Clause.refers_to_pipes(self) -> Bool {
  if @works_on_unnamed_pipe() { return true }
  if @kind is not :unknown or @names_own_pipe() { return false }
  has_role(@words, :may_work) or (@is_instruction() and not @is_errand())
}

// An aside's own pipes count too, since its clause's verb may have spared them.
fn Clause.may_open_up_pipes(self) -> Bool {
  @refers_to_pipes() or (@kind is :unknown and names_pipe(@words))
}

// In "cut it back to P5" and "drill a hole near P5", the pipe only says where.
fn Clause.names_own_pipe(self) -> Bool {
  first = @words.find_where(word => word.meaning is :name(:pipe(_))) else return false
  not @words[..first].any(word => word.meaning is :other(:refers_back | :locates))
    and not (find_lead(@words, first) is some(lead) and @words[lead].is_a(:to))
}

// As in "take a sample" or "do not wait", but not "grind out a sample".
fn Clause.is_errand(self) -> Bool {
  first =
    @words.first_where(word => not word.is_a(:filler) and not word.is_among(vocabulary.errands))
  first?.meaning is some(:other(:article | :negates))
    and @words.last()?.meaning is some(:other(:looks | :spares_pipes))
}

// In "Expose P5 and cut the main", the main is P5. In "Expose P5 and cut the High Street main" it
// needn't be, so that instruction is judged as if it were the whole step.
fn Clause.works_on_street(self, network: Network) -> Bool {
  if not has_role(@words, :works) and not has_role(@words, :about_pipes) { return false }
  seams = @seams()
  for at in 1..seams.size {
    start = seams[at - 1]

    // An instruction is tried alone, and with the remarks that come before the next pipe's name.
    rest = @words[start..]
    size = rest.find_where(word => word.meaning is :name(:pipe(_)) | :unknown_name) else rest.size
    ends = seams[at..].filter(end => end <= start + size)
    for end in ends.first_items(1) + ends.last_items(1) {
      instruction = Clause.new(@step, @start + start, @start + end, none)
      if instruction.works_on_unnamed_pipe() and instruction.names_street(network) { return true }
    }
  }

  false
}

// A street's name may run on into the next clause, as "St. John's Road" does.
fn Clause.names_street(self, network: Network) -> Bool {
  for at in max(@start - network.max_street_words - 1, 0)..min(@end() + 3, @step.size) {
    size = words.mentioned_street_size(network, @step[at..])
    if size == 0 { continue }
    (first, end) = reach_of_street(@step, at, at + size)
    if first < @end() and @start < end { return true }
  }

  false
}

// A street that's set off by a comma reaches the word beyond it, as in "In Mill Lane, cut the main"
// and "Cut the main, in Mill Lane".
fn reach_of_street(step: [Word], start: Size, end: Size) -> (Int, Int) {
  is_set_off = step.get(start - 1) is some(lead)
    and lead.is_among(vocabulary.before_place)
    and (start == 1 or lead.follows_break or step[start - 2].meaning is :other(:joins | :stop))
  (
    if is_set_off and is_comma(step, start - 2) { start - 3 } else { start },
    if is_set_off and is_comma(step, end) { end + 2 } else { end },
  )
}
