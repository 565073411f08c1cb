// Works out what a step tells the crew to do.
//
// A misreading must never make a live pipe look safe. So a valve is operated only by a plain
// command, a pipe that's named is opened up unless the verb is known to be harmless, and whatever
// falls between is a doubt, for which the step is flagged.
//
// `untimed_words` splits a step into words, without its times. `findings` then takes a clause at a
// time. It asks what the clause does with each name in it (sentence/names.stet), and then what it
// does to things that it doesn't name (sentence/unnamed_valves.stet and unnamed_pipes.stet).
part sentence/checks
part sentence/clause
part sentence/closing_up
part sentence/divisions
part sentence/grammar
part sentence/hedges
part sentence/leads
part sentence/lists
part sentence/names
part sentence/objects
part sentence/plain
part sentence/times
part sentence/unnamed_pipes
part sentence/unnamed_valves
part rules/plain
part rules/sentence
part rules/times
part proofs/sentence

import unicode
import ./network { Asset, Network, Position, name_letters }
import ./vocabulary { Role }
import ./words { Word, is_phrase, is_street }

pub type Action =
  | move(Size, Position)
  | open_up(Size)
  | close_up(Size)
  // The step takes it that the valve is already in this position.
  | confirm(Size, Position)
  // The step takes it that the pipe is already isolated.
  | confirm_dry(Size)
  | doubt(Doubt)

pub type Doubt =
  | unknown_name(Text)
  | not_operated(Size)
  // The valve isn't operated, because of this word.
  | hedged(Size, Text)
  // The valve isn't operated, because this word keeps its command from being plain.
  | not_plain(Size, Text)
  // The pipe isn't closed up, perhaps because of this word.
  | not_closed_up(Size, Text?)
  | no_valve_named
  | no_pipe_named

// Whether the valve or the pipe that an action is done to is named by a word of the step.
pub spec fn is_named_in(step: [Word], action: Action) -> Bool {
  match action {
    :move(valve, _) | :confirm(valve, _) => any word in step {
      word.meaning == :name(:valve(valve))
    }
    :open_up(pipe) | :close_up(pipe) | :confirm_dry(pipe) => any word in step {
      word.meaning == :name(:pipe(pipe))
    }
    :doubt(_) => true
  }
}

// An action, and the position of the word that gives it. One that comes from a clause as a whole is
// placed at the clause's end.
pub data Finding { at: Size, action: Action }

// Returns the step's actions, in the order that they're written.
pub fn actions(network: Network, step: [Word]) -> List<Action> {
  claim result == findings(network, step).map(finding => finding.action)
  claim every action in result { is_named_in(step, action) }
  claim if step.size == 0 { result.size == 0 }
  claim every valve: Size {
    every position: Position {
      if is_bare_command(step, valve, position) { result == [:move(valve, position)] }
    }
  }

  claim every pipe: Size {
    if is_bare_closing(step, pipe) { result == [:close_up(pipe)] }
  }

  findings(network, step).map(finding => finding.action)
}

// The same, with where each one is.
pub fn findings(network: Network, step: [Word]) -> List<Finding> {
  claim every finding in result { is_named_in(step, finding.action) }
  claim every finding in result { may_give(network, step, finding.at, finding.action) }
  claim every at in 1..result.size { result[at - 1].at <= result[at].at }
  claim every at in 0..step.size {
    may_pass_over(step, at) or any finding in result { finding.at == at }
  }

  claim borrows_no_verb(step, result, step.size)
  claim if is_bare(step) { is_just_the_command(step, result) }
  claim if step.size == 0 { result.size == 0 }

  var found = List<Finding>()
  in_the_way = find_words_in_the_way(network, step)
  spans = clauses(step)
  for index, (start, end) in spans {
    invariant every finding in found { index > 0 and finding.at <= spans[index - 1].1 }
    invariant if is_bare(step) {
      if index == 0 {
        found.size == 0
      } else {
        spans[index - 1].1 > bare_name(step) and is_just_the_command(step, found)
      }
    }

    invariant are_accounted_for(step, found, if index == 0 { 0 } else { spans[index - 1].1 + 1 })
    invariant borrows_no_verb(step, found, if index == 0 { 0 } else { spans[index - 1].1 + 1 })

    clause = Clause.new(step, start, end, in_the_way.get(start))
    for at in start..end {
      invariant every finding in found { finding.at <= at }
      invariant if is_bare(step) {
        if at <= bare_name(step) { found.size == 0 } else { is_just_the_command(step, found) }
      }

      invariant are_accounted_for(step, found, at)
      invariant borrows_no_verb(step, found, at)

      use = clause.use_of(at - start, has_work_before(found, at))
      prove if is_bare(step) and at == bare_name(step) {
        start == 0 and is_bare(clause.words) and clause.in_the_way is none
      }

      proof verbless_name_is_in_its_clause(step, start, end, at)
      proof use_is_fair(network, step, start, end, in_the_way, at, use)
      if action_for(step[at], use) is some(action) {
        prove may_give(network, step, at, action)
        found.push(Finding { at, action })
      }
    }

    prove end == step.size or may_pass_over(step, end)
    prove if is_bare(step) { clause.is_bare_or_empty() }
    for action in clause.implied_actions(network, has_work_before(found, end)) {
      invariant every finding in found { finding.at <= end }
      invariant if is_bare(step) { is_just_the_command(step, found) }
      invariant are_accounted_for(step, found, end + 1)
      invariant borrows_no_verb(step, found, end + 1)

      prove may_give(network, step, end, action)
      found.push(Finding { at: end, action })
    }
  }

  found
}

// Whether the step has operated a valve or opened up a pipe before this word.
fn has_work_before(found: [Finding], at: Size) -> Bool {
  found.any(finding => finding.at < at and finding.action is :move(..) | :open_up(_))
}

// Returns what the clause does to a valve or a pipe that it doesn't name.
fn Clause.implied_actions(self, network: Network, follows_work: Bool) -> List<Action> {
  claim every action in result {
    action is :doubt(_) | :open_up(_) and is_named_in(@step, action)
  }

  claim if @step.size == 0 and @words.size == 0 { result.size == 0 }
  claim if is_bare(@step) and @is_bare_or_empty() { result.size == 0 }

  var actions = @doubtful_closings()
  asides = @asides()
  if @needs_valve_named(asides, follows_work) { actions.push(:doubt(:no_valve_named)) }
  if @needs_pipe_named(network, asides) { actions.push(:doubt(:no_pipe_named)) }
  if @opens_up_every_pipe(asides) {
    for word in @step {
      if word.meaning is :name(:pipe(pipe)) and not @opens_up_by_name(pipe) {
        actions.push(:open_up(pipe))
      }
    }
  }

  actions
}
