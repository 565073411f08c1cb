// Works out what a step tells the crew to do.
//
// A misreading must never make a live pipe look safe. So a valve is operated only by a plain
// command, a pipe that's named is opened up unless the verb is known to be harmless, and whatever
// falls between is a doubt, for which the step is flagged.
part sentence/checks
part sentence/closing_up
part sentence/divisions
part sentence/grammar
part sentence/leads
part sentence/lists
part sentence/objects
part sentence/plain
part sentence/times
part sentence/unnamed_pipes
part sentence/unnamed_valves
part rules/plain
part rules/sentence
part rules/times
part proofs/sentence

import unicode
import ./network { Asset, Network, Position, name_letters }
import ./vocabulary { Role }
import ./words { Word, is_phrase, is_street }

pub type Action =
  | move(Size, Position)
  | open_up(Size)
  | close_up(Size)
  // The step takes it that the valve is already in this position.
  | confirm(Size, Position)
  // The step takes it that the pipe is already isolated.
  | confirm_dry(Size)
  | doubt(Doubt)

pub type Doubt =
  | unknown_name(Text)
  | not_operated(Size)
  // The valve isn't operated, because of this word.
  | hedged(Size, Text)
  // The valve isn't operated, because this word keeps its command from being plain.
  | not_plain(Size, Text)
  // The pipe isn't closed up, perhaps because of this word.
  | not_closed_up(Size, Text?)
  | no_valve_named
  | no_pipe_named

// What a clause does with a name in it.
type Use =
  | mentions
  | operates(Position)
  | hedged_by(Text)
  | blocked_by(Text)
  | confirms(Position)
  | unclear
  | opens_up
  | closes_up
  | confirms_dry

// Whether the valve or the pipe that an action is done to is named by a word of the step.
pub spec fn is_named_in(step: [Word], action: Action) -> Bool {
  match action {
    :move(valve, _) | :confirm(valve, _) => any word in step {
      word.meaning == :name(:valve(valve))
    }
    :open_up(pipe) | :close_up(pipe) | :confirm_dry(pipe) => any word in step {
      word.meaning == :name(:pipe(pipe))
    }
    :doubt(_) => true
  }
}

// An action, and the position of the word that gives it. One that comes from a clause as a whole is
// placed at the clause's end.
pub data Finding { at: Size, action: Action }

// Returns the step's actions, in the order that they're written.
pub fn actions(network: Network, step: [Word]) -> List<Action> {
  claim result == findings(network, step).map(finding => finding.action)
  claim every action in result { is_named_in(step, action) }
  claim if step.size == 0 { result.size == 0 }
  claim every valve: Size {
    every position: Position {
      if is_bare_command(step, valve, position) { result == [:move(valve, position)] }
    }
  }

  claim every pipe: Size {
    if is_bare_closing(step, pipe) { result == [:close_up(pipe)] }
  }

  findings(network, step).map(finding => finding.action)
}

// The same, with where each one is.
pub fn findings(network: Network, step: [Word]) -> List<Finding> {
  claim every finding in result { is_named_in(step, finding.action) }
  claim every finding in result { may_give(network, step, finding.at, finding.action) }
  claim every at in 1..result.size { result[at - 1].at <= result[at].at }
  claim every at in 0..step.size {
    may_pass_over(step, at) or any finding in result { finding.at == at }
  }

  claim borrows_no_verb(step, result, step.size)
  claim if is_bare(step) { is_just_the_command(step, result) }
  claim if step.size == 0 { result.size == 0 }

  var found = List<Finding>()
  in_the_way = find_words_in_the_way(network, step)
  spans = clauses(step)
  for index, (start, end) in spans {
    invariant every finding in found { index > 0 and finding.at <= spans[index - 1].1 }
    invariant if is_bare(step) {
      if index == 0 {
        found.size == 0
      } else {
        spans[index - 1].1 > bare_name(step) and is_just_the_command(step, found)
      }
    }

    invariant are_accounted_for(step, found, if index == 0 { 0 } else { spans[index - 1].1 + 1 })
    invariant borrows_no_verb(step, found, if index == 0 { 0 } else { spans[index - 1].1 + 1 })

    clause = Clause.new(step, start, end, in_the_way.get(start))
    for at in start..end {
      invariant every finding in found { finding.at <= at }
      invariant if is_bare(step) {
        if at <= bare_name(step) { found.size == 0 } else { is_just_the_command(step, found) }
      }

      invariant are_accounted_for(step, found, at)
      invariant borrows_no_verb(step, found, at)

      use = clause.use_of(at - start, has_work_before(found, at))
      prove if is_bare(step) and at == bare_name(step) {
        start == 0 and is_bare(clause.words) and clause.in_the_way is none
      }

      proof verbless_name_is_in_its_clause(step, start, end, at)
      proof use_is_fair(network, step, start, end, in_the_way, at, use)
      if action_for(step[at], use) is some(action) {
        prove may_give(network, step, at, action)
        found.push(Finding { at, action })
      }
    }

    prove end == step.size or may_pass_over(step, end)
    prove if is_bare(step) { clause.is_bare_or_empty() }
    for action in clause.implied_actions(network, has_work_before(found, end)) {
      invariant every finding in found { finding.at <= end }
      invariant if is_bare(step) { is_just_the_command(step, found) }
      invariant are_accounted_for(step, found, end + 1)
      invariant borrows_no_verb(step, found, end + 1)

      prove may_give(network, step, end, action)
      found.push(Finding { at: end, action })
    }
  }

  found
}

// Whether the step has operated a valve or opened up a pipe before this word.
fn has_work_before(found: [Finding], at: Size) -> Bool {
  found.any(finding => finding.at < at and finding.action is :move(..) | :open_up(_))
}

// Returns what the clause does to a valve or a pipe that it doesn't name.
fn Clause.implied_actions(self, network: Network, follows_work: Bool) -> List<Action> {
  claim every action in result {
    action is :doubt(_) | :open_up(_) and is_named_in(@step, action)
  }

  claim if @step.size == 0 and @words.size == 0 { result.size == 0 }
  claim if is_bare(@step) and @is_bare_or_empty() { result.size == 0 }

  var actions = @doubtful_closings()
  asides = @asides()
  if @needs_valve_named(asides, follows_work) { actions.push(:doubt(:no_valve_named)) }
  if @needs_pipe_named(network, asides) { actions.push(:doubt(:no_pipe_named)) }
  if @opens_up_every_pipe(asides) {
    for word in @step {
      if word.meaning is :name(:pipe(pipe)) and not @opens_up_by_name(pipe) {
        actions.push(:open_up(pipe))
      }
    }
  }

  actions
}

fn Clause.opens_up_by_name(self, pipe: Size) -> Bool {
  for at, word in @words {
    if word.meaning == :name(:pipe(pipe)) and @opens_up_pipe(at) { return true }
  }

  false
}

fn action_for(word: Word, use: Use) -> Action? {
  match word.meaning {
    :other(_) => none
    :unknown_name => :doubt(:unknown_name(word.text))
    :name(:pipe(pipe)) => match use {
      :opens_up => :open_up(pipe)
      :closes_up => :close_up(pipe)
      :confirms_dry => :confirm_dry(pipe)
      else => none
    }
    :name(:valve(valve)) => match use {
      :mentions => none
      :operates(position) => :move(valve, position)
      :confirms(position) => :confirm(valve, position)
      :hedged_by(hedge) => :doubt(:hedged(valve, hedge))
      :blocked_by(in_the_way) => :doubt(:not_plain(valve, in_the_way))
      :unclear | :opens_up | :closes_up | :confirms_dry => :doubt(:not_operated(valve))
    }
  }
}

// What a clause's first word makes of it.
type Kind =
  // The names in the list after the verb, which ends at this word, are its objects.
  | command(Position, Size)
  | prohibition
  | look
  | harmless
  | unknown

// `start` is where its words are in the step. `in_the_way` is the first word that keeps a command
// from being plain.
type Clause { words: [Word], step: [Word], start: Size, kind: Kind, in_the_way: Text? }
  claim is_kind_of(@words, @kind)

fn Clause.new(step: [Word], start: Size, end: Size, take in_the_way: Text?) -> Clause {
  words = step[start..end]
  Clause { words, step, start, kind: kind_of(words), in_the_way }
}

fn Clause.end(self) -> Size { @start + @words.size }

fn kind_of(words: [Word]) -> Kind {
  claim is_kind_of(words, result)

  head = words.find_where(word => not word.is_a(:filler)) else return :unknown
  match words[head].meaning {
    :other(:moves(position)) => :command(position, end_of_list(words, head + 1))
    :other(:negates) if words.get(head + 1)?.meaning is some(:other(:moves(_))) => :prohibition
    :other(:looks) => :look
    :other(:spares_pipes) => :harmless
    else => :unknown
  }
}

fn Clause.has_work(self) -> Bool {
  claim if result { has_role(@words, :works) }
  claim if not result {
    every at, word in @words {
      if word.is_a(:works) { not is_work(@words, at) }
    }
  }

  for at, word in @words {
    if word.is_a(:works) and not is_only_spoken_of(@words[..at]) { return true }
  }

  false
}

// "Start the repair" is work. "After the repair" and "check the repair" only speak of it.
fn is_only_spoken_of(before: [Word]) -> Bool {
  before.last_items(2) is [lead, article]
    and article.is_a(:article)
    and lead.meaning is :other(:concerns | :reorders | :looks)
}

// As in "Make sure to turn on V3", but not "Tag V10 'Do not operate'".
fn Clause.has_turning_verb(self) -> Bool {
  for at, word in @words {
    is_forbidden = has_role(@words[..at].last_items(1), :negates)
    if word.is_among(vocabulary.turning_verbs) and not is_forbidden { return true }
  }

  false
}

// As in "Expose P3 to split it". A capital letter starts the name of a place, unless the whole word
// is in capitals.
fn Clause.has_unknown_purpose(self) -> Bool {
  claim if result { has_role(@words, :to) }

  for at, word in @words {
    if not word.is_a(:to) { continue }
    verb = @words[at + 1..].first_where(next => not next.is_a(:filler)) else continue
    if verb.is_a(:ordinary) and (verb.text[0] is 'a'..='z' or is_in_capitals(verb)) { return true }
  }

  false
}

fn Clause.may_have_work(self) -> Bool { has_role(@words, :may_work) or @has_unknown_purpose() }

fn Clause.use_of(self, at: Size, follows_work: Bool) -> Use {
  claim if is_bare(@step) and is_bare_move(@words) and at == 1 and @in_the_way is none {
    result is :operates(position) and @words[0].is_a(:moves(position))
  }

  claim if is_bare(@step) and is_bare_close_up(@words) and at == 2 and @in_the_way is none {
    result is :closes_up
  }

  claim is_use_of(@words, @step, @in_the_way is not none, at, result)
  claim if follows_work and is_verbless_in(@words, at) { is_work_or_doubt(@words[at], result) }

  stands_alone = follows_work and @words[at].is_name() and @lacks_verb(at)
  match @words[at].meaning {
    :name(:valve(_)) => match @use_of_valve(at) {
      :mentions | :confirms(_) if stands_alone => :unclear
      use => use
    }
    :name(:pipe(_)) if stands_alone or @opens_up_pipe(at) => :opens_up
    :name(:pipe(_)) if @closes_up_pipe(at) => :closes_up
    :name(:pipe(_)) if is_checked_dry(@words, at) => :confirms_dry
    else => :mentions
  }
}

fn Clause.use_of_valve(self, at: Size) -> Use {
  proved require at < @words.size and @words[at].meaning is :name(:valve(_))
  claim is_use_of(@words, @step, @in_the_way is not none, at, result)

  if @kind is :command(position, end) and at < end {
    return @use_of_object(position, @words[end..])
  }

  if @follows_buried_command(at) and (@kind is not :look or @is_landmark(at)) {
    return if @in_the_way is some(word) { :blocked_by(word) } else { :unclear }
  }

  if @is_landmark(at) { return :mentions }
  if @has_turning_verb() or @is_subject(at) or not has_harmless_lead(@words, at) { return :unclear }
  match @kind {
    :prohibition => if has_unforbidden_verb(@words[..at]) { :unclear } else { :mentions }
    :look => @use_in_look()
    :command(..) | :harmless | :unknown => :unclear
  }
}

// `rest` is what follows the list of valves. Even a plain command can be in doubt, as "Shut V1 to
// isolate P3 if needed" and "Shut V1 to keep P3 open" are.
fn Clause.use_of_object(self, position: Position, rest: [Word]) -> Use {
  if @in_the_way is some(word) { return :blocked_by(word) }
  if hedge_against(@step, position) is some(hedge) { return :hedged_by(hedge) }
  if speaks_of_a_position(rest) or @has_work() { :unclear } else { :operates(position) }
}

// Returns a word, from anywhere in the step, that leaves it uncertain whether a valve gets to this
// position in time. Opening a valve partly, or early, still lets water through.
fn hedge_against(step: [Word], position: Position) -> Text? {
  claim if result is none { has_no_hedge(step, position) }
  claim if is_bare(step) { result is none }

  has_pipe = names_pipe(step)
  for at, word in step {
    is_hedge = match word.meaning {
      :other(:hedges | :negates) => true
      :other(:partly) => position == :shut and not only_limits_opening(step, at)
      :other(:reorders) => position == :shut and has_pipe
      else => false
    }

    if is_hedge { return word.text }
  }

  none
}

// As "quarter" does in "Open V10 a quarter turn. Shut V6.", where it says nothing about V6.
fn only_limits_opening(step: [Word], at: Size) -> Bool {
  proved require at < step.size
  claim if result { is_about_opening(step, at) }

  name = step[..at].find_last_where(word => not may_lead_to_amount(word)) else return false
  verb = find_before_list(step, name) else return false
  step[name].meaning is :name(:valve(_))
    and step[verb].is_a(:moves(:open))
    and step[..verb].last_where(word => not word.is_a(:filler))?.meaning is none
      | some(:other(:joins | :stop))
    and not sentence_has_shutting(step, at)
}

fn may_lead_to_amount(word: Word) -> Bool {
  word.meaning is :other(:filler | :partly) or word.is_among(vocabulary.within_amount)
}

fn sentence_has_shutting(step: [Word], at: Size) -> Bool {
  proved require at < step.size
  claim result or is_apart_from_shuttings(step, at)

  var has_shutting = false
  for other, word in step {
    if word.is_a(:moves(:shut)) { has_shutting = true }
    if not ends_sentence(step, other) { continue }
    if other > at { break }
    has_shutting = false
  }

  has_shutting
}

// As in "Cut P3 between V2 and V3".
fn Clause.is_landmark(self, at: Size) -> Bool {
  claim if result {
    any start in 0..at {
      @words[start].is_a(:locates)
        and every later in start..@words.size { @words[later].meaning is not :other(:moves(_)) }
    }
  }

  start = @words[..at].find_last_where(word => word.is_a(:locates)) else return false
  at < end_of_list(@words, start + 1) and not speaks_of_a_position(@words[start..])
}

fn Clause.names_own_valve(self) -> Bool {
  claim if is_bare_move(@words) { result }

  for at, word in @words {
    if word.meaning is :name(:valve(_)) and not @is_landmark(at) { return true }
  }

  false
}

fn Clause.follows_buried_command(self, at: Size) -> Bool {
  find_buried_command(@words[..at + 1]) is not none
}

// Returns the position asked for by a command that doesn't start its clause, as in "In an emergency
// shut V4". The verbs in "Do not open or shut V4" and "the shut valve V4" aren't commands.
fn find_buried_command(words: [Word]) -> Position? {
  head = try words.find_where(word => not word.is_a(:filler))
  for at in head + 1..words.size - 1 {
    if words[at].meaning is :other(:moves(position))
        and words[at - 1].meaning is not :other(:negates | :article | :to)
        and not words[at - 1].is_among(vocabulary.alternatives)
        and starts_object(words[at + 1]) {
      return position
    }
  }

  none
}

// As in "Never open V10: shut boundary valve V4", but not "Do not open or shut V4" or "Do not shut
// V3 while V4 is open".
fn has_unforbidden_verb(words: [Word]) -> Bool {
  claim if not result {
    every at in 1..words.size {
      if words[at].meaning is :other(:moves(_)) { is_no_order(words[at - 1]) }
    }
  }

  for at in 1..words.size {
    if words[at].meaning is :other(:moves(_))
        and words[at - 1].meaning is not :other(:negates | :article | :links)
        and not words[at - 1].is_among(vocabulary.alternatives) {
      return true
    }
  }

  false
}

fn starts_object(word: Word) -> Bool {
  word.is_name() or word.meaning is :other(:article | :filler | :about_valves | :refers_back)
}

fn Clause.opens_up_pipe(self, at: Size) -> Bool {
  proved require at < @words.size and @words[at].meaning is :name(:pipe(_))
  claim result or is_spared(@words, at)
  claim if is_bare_close_up(@words) { not result }

  if @has_work() or @may_have_work() { return true }
  match @kind {
    :command(position, end) => position == :open and (at < end or not @names_own_valve())
    _ if not has_harmless_lead(@words, at) => true
    :prohibition => false
    :look | :harmless => speaks_of(@words, :open) and not @names_own_valve()
    :unknown => true
  }
}

fn Clause.has_unknown_name(self) -> Bool { @words.any(word => word.meaning is :unknown_name) }

// "If it is dry" and "after the repair" say when, and don't tell the crew to do anything. But "if
// cracked take it out" does, and "When ready grind through" has no other clause to say it of.
fn Clause.is_instruction(self) -> Bool {
  at = @words.find_where(word => not word.is_a(:filler)) else return false
  head = @words[at]
  if head.meaning is not :other(:hedges | :reorders) { return true }
  has_object =
    @words.find_last_where(word => word.is_a(:refers_back)) is some(last) and last > at + 1
  if has_object and head.is_among(vocabulary.conditions) { return true }
  is_set_off = head.follows_break
    or is_comma(@step, @start - 1)
    or is_comma(@step, @end())
    or (@step.get(@end()) is some(after) and after.is_among("then"))
  not is_set_off
}

// Returns the word before a clause that has no verb and only goes on with its list, as in "Open V2
// and the Mill Lane sluice".
fn Clause.item_before(self) -> Word? {
  if not has_role(@words.first_items(1), :article) { return none }
  before = @step[..@start]
  if not has_role(before.last_items(1), :joins) { return none }
  before.last_where(word => word.meaning is not :other(:joins | :filler))
}

fn Clause.listed_after(self) -> Asset? {
  if @item_before()?.meaning is some(:name(asset)) { asset } else { none }
}
