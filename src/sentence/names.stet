// Decides what a clause does with each valve or pipe that it names.
part of sentence

// What a clause does with a name in it.
type Use =
  | mentions
  | operates(Position)
  | hedged_by(Text)
  | blocked_by(Text)
  | confirms(Position)
  | unclear
  | opens_up
  | closes_up
  | confirms_dry

fn Clause.use_of(self, at: Size, follows_work: Bool) -> Use {
  claim if is_bare(@step) and is_bare_move(@words) and at == 1 and @in_the_way is none {
    result is :operates(position) and @words[0].is_a(:moves(position))
  }

  claim if is_bare(@step) and is_bare_close_up(@words) and at == 2 and @in_the_way is none {
    result is :closes_up
  }

  claim is_use_of(@words, @step, @in_the_way is not none, at, result)
  claim if follows_work and is_verbless_in(@words, at) { is_work_or_doubt(@words[at], result) }

  stands_alone = follows_work and @words[at].is_name() and @lacks_verb(at)
  match @words[at].meaning {
    :name(:valve(_)) => match @use_of_valve(at) {
      :mentions | :confirms(_) if stands_alone => :unclear
      use => use
    }
    :name(:pipe(_)) if stands_alone or @opens_up_pipe(at) => :opens_up
    :name(:pipe(_)) if @closes_up_pipe(at) => :closes_up
    :name(:pipe(_)) if is_checked_dry(@words, at) => :confirms_dry
    else => :mentions
  }
}

// Whether the name has only "then" or "do" for its verb, as in "inspect it, then do P3".
fn Clause.lacks_verb(self, name: Size) -> Bool {
  claim if is_verbless_in(@words, name) { result }

  rest = @verbless_tail(name) else return false
  @words[name].meaning is not :name(:valve(_)) or not rest.is_landmark(@start + name - rest.start)
}

fn Clause.use_of_valve(self, at: Size) -> Use {
  proved require at < @words.size and @words[at].meaning is :name(:valve(_))
  claim is_use_of(@words, @step, @in_the_way is not none, at, result)

  if @kind is :command(position, end) and at < end {
    return @use_of_object(position, @words[end..])
  }

  if @follows_buried_command(at) and (@kind is not :look or @is_landmark(at)) {
    return if @in_the_way is some(word) { :blocked_by(word) } else { :unclear }
  }

  if @is_landmark(at) { return :mentions }
  if @has_turning_verb() or @is_subject(at) or not has_harmless_lead(@words, at) { return :unclear }
  match @kind {
    :prohibition => if has_unforbidden_verb(@words[..at]) { :unclear } else { :mentions }
    :look => @use_in_look()
    :command(..) | :harmless | :unknown => :unclear
  }
}

// `rest` is what follows the list of valves. Even a plain command can be in doubt, as "Shut V1 to
// isolate P3 if needed" and "Shut V1 to keep P3 open" are.
fn Clause.use_of_object(self, position: Position, rest: [Word]) -> Use {
  if @in_the_way is some(word) { return :blocked_by(word) }
  if hedge_against(@step, position) is some(hedge) { return :hedged_by(hedge) }
  if speaks_of_a_position(rest) or @has_work() { :unclear } else { :operates(position) }
}

fn Clause.follows_buried_command(self, at: Size) -> Bool {
  find_buried_command(@words[..at + 1]) is not none
}

// As in "Make sure to turn on V3", but not "Tag V10 'Do not operate'".
fn Clause.has_turning_verb(self) -> Bool {
  for at, word in @words {
    is_forbidden = has_role(@words[..at].last_items(1), :negates)
    if word.is_among(vocabulary.turning_verbs) and not is_forbidden { return true }
  }

  false
}

// As in "Never open V10: shut boundary valve V4", but not "Do not open or shut V4" or "Do not shut
// V3 while V4 is open".
fn has_unforbidden_verb(words: [Word]) -> Bool {
  claim if not result {
    every at in 1..words.size {
      if words[at].meaning is :other(:moves(_)) { is_no_order(words[at - 1]) }
    }
  }

  for at in 1..words.size {
    if words[at].meaning is :other(:moves(_))
        and words[at - 1].meaning is not :other(:negates | :article | :links)
        and not words[at - 1].is_among(vocabulary.alternatives) {
      return true
    }
  }

  false
}

fn Clause.opens_up_pipe(self, at: Size) -> Bool {
  proved require at < @words.size and @words[at].meaning is :name(:pipe(_))
  claim result or is_spared(@words, at)
  claim if is_bare_close_up(@words) { not result }

  if @has_work() or @may_have_work() { return true }
  match @kind {
    :command(position, end) => position == :open and (at < end or not @names_own_valve())
    _ if not has_harmless_lead(@words, at) => true
    :prohibition => false
    :look | :harmless => speaks_of(@words, :open) and not @names_own_valve()
    :unknown => true
  }
}

fn Clause.opens_up_by_name(self, pipe: Size) -> Bool {
  for at, word in @words {
    if word.meaning == :name(:pipe(pipe)) and @opens_up_pipe(at) { return true }
  }

  false
}

fn action_for(word: Word, use: Use) -> Action? {
  match word.meaning {
    :other(_) => none
    :unknown_name => :doubt(:unknown_name(word.text))
    :name(:pipe(pipe)) => match use {
      :opens_up => :open_up(pipe)
      :closes_up => :close_up(pipe)
      :confirms_dry => :confirm_dry(pipe)
      else => none
    }
    :name(:valve(valve)) => match use {
      :mentions => none
      :operates(position) => :move(valve, position)
      :confirms(position) => :confirm(valve, position)
      :hedged_by(hedge) => :doubt(:hedged(valve, hedge))
      :blocked_by(in_the_way) => :doubt(:not_plain(valve, in_the_way))
      :unclear | :opens_up | :closes_up | :confirms_dry => :doubt(:not_operated(valve))
    }
  }
}
