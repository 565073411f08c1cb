// What each word of a step may be read as, as the claims state it.
part of sentence

// A valve is operated only by a plain command, in a step that has no doubtful word.
spec fn may_operate(network: Network, step: [Word], name: Int, position: Position) -> Bool {
  opaque
  has_no_hedge(step, position) and any verb in 0..name {
    is_command(step, verb, position)
      and is_object(step, verb, name)
      and is_plain(network, step, verb, position)
  }
}

// A pipe is closed up only by "close up", in words that would shut a valve.
spec fn may_close_up(network: Network, step: [Word], name: Int) -> Bool {
  opaque
  has_no_hedge(step, :shut) and any verb in 0..name {
    is_command(step, verb, :shut)
      and is_close_up(step, verb)
      and is_object(step, verb, name)
      and is_plain(network, step, verb, :shut)
  }
}

spec fn is_close_up(step: [Word], verb: Int) -> Bool {
  0 <= verb < step.size - 1
    and step[verb].text.lower_ascii() == "close"
    and step[verb + 1].text.lower_ascii() == "up"
}

spec fn has_no_hedge(step: [Word], position: Position) -> Bool {
  every at, word in step {
    word.meaning is not :other(:hedges | :negates)
      and not (word.is_a(:partly) and position == :shut and not is_about_opening(step, at))
  }
}

// The word says how far to open the valves just before it, in a sentence that shuts nothing.
spec fn is_about_opening(step: [Word], at: Int) -> Bool {
  opaque
  at < step.size
    and (any name in 0..at {
      (any verb in 0..name {
        step[verb].is_a(:moves(:open)) and is_object(step, verb, name)
      }) and every between in name + 1..at { may_lead_to_amount(step[between]) }
    })
    and is_apart_from_shuttings(step, at)
}

// Whether a sentence ends between this word and each "shut" or "close".
spec fn is_apart_from_shuttings(step: [Word], at: Int) -> Bool {
  0 <= at < step.size and every verb in 0..step.size {
    if step[verb].is_a(:moves(:shut)) {
      any stop in min(verb, at)..=max(verb, at) { ends_sentence(step, stop) }
    }
  }
}

spec fn is_command(step: [Word], verb: Int, position: Position) -> Bool {
  heads_clause(step, verb) and step[verb].is_a(:moves(position))
}

spec fn heads_clause(step: [Word], head: Int) -> Bool {
  0 <= head < step.size
    and any start in 0..=head { starts_clause(step, start) and is_head(step, start, head) }
}

spec fn starts_clause(step: [Word], at: Int) -> Bool { at == 0 or ends_clause(step, at - 1) }

spec fn ends_clause(step: [Word], at: Int) -> Bool {
  0 <= at < step.size
    and (step[at].is_a(:stop) or (step[at].is_a(:joins) and not leads_to_name(step, at)))
}

spec fn leads_to_name(step: [Word], at: Int) -> Bool {
  any name in at..step.size { is_padding(step, at, name) and step[name].is_name() }
}

spec fn is_unbroken(step: [Word], start: Int, end: Int) -> Bool {
  every at in start..end { not ends_clause(step, at) }
}

spec fn is_clause(step: [Word], start: Int, end: Int) -> Bool {
  0 <= start <= end <= step.size
    and starts_clause(step, start)
    and is_unbroken(step, start, end)
    and (end == step.size or ends_clause(step, end))
}

// Whether the word may be read as this action.
spec fn may_give(network: Network, step: [Word], at: Int, action: Action) -> Bool {
  opaque
  if at < 0 or at >= step.size { return action is :doubt(_) | :open_up(_) }
  match step[at].meaning {
    :other(_) => action is :doubt(_) | :open_up(_)
    :unknown_name => action is :doubt(:unknown_name(name)) and name == step[at].text
    :name(:pipe(pipe)) => match action {
      :open_up(opened) => opened == pipe
      // Neither of these may stand in for opening it up.
      :close_up(closed) =>
        closed == pipe and may_pass_over(step, at) and may_close_up(network, step, at)
      :confirm_dry(checked) => checked == pipe and may_pass_over(step, at)
      :move(..) | :confirm(..) | :doubt(_) => false
    }
    :name(:valve(valve)) => match action {
      :move(moved, position) => moved == valve and may_operate(network, step, at, position)
      :confirm(checked, _) => checked == valve and not is_commanded(step, at)
      :doubt(:not_operated(doubted) | :hedged(doubted, _) | :not_plain(doubted, _)) =>
        doubted == valve
      :doubt(_) | :open_up(_) | :close_up(_) | :confirm_dry(_) => false
    }
  }
}

// Whether the word may give no action at all, so that the step is neither flagged nor followed for
// it.
spec fn may_pass_over(step: [Word], at: Int) -> Bool {
  opaque
  0 <= at < step.size and match step[at].meaning {
    :other(_) => true
    :unknown_name => false
    :name(:valve(_)) => not is_commanded(step, at) and every verb in 0..at {
      if step[verb].meaning is :other(:moves(_)) and is_unbroken(step, verb, at) {
        is_excused(step, verb, at)
      }
    }
    :name(:pipe(_)) => any head in 0..at {
      heads_clause(step, head)
        and is_unbroken(step, head, at)
        and spares(step, head, at)
        and every other in head..step.size {
          if is_unbroken(step, head, other) { not is_work(step, other) }
        }
    }
  }
}

spec fn is_commanded(step: [Word], name: Int) -> Bool {
  any verb in 0..min(name, step.size) {
    step[verb].meaning is :other(:moves(position))
      and is_command(step, verb, position)
      and is_object(step, verb, name)
  }
}

// Once a step has operated a valve or opened up a pipe, each name before `end` that has no verb is
// opened up or flagged.
spec fn borrows_no_verb(step: [Word], found: [Finding], end: Int) -> Bool {
  every name in 0..min(end, step.size) {
    if has_no_verb(step, name) and any earlier in found {
      earlier.at < name and earlier.action is :move(..) | :open_up(_)
    } {
      any finding in found {
        finding.at == name and finding.action is :open_up(_) | :doubt(_)
      }
    }
  }
}

// The name is in a list that follows "then" or "do", and doesn't go on from a command's own list.
spec fn has_no_verb(step: [Word], name: Int) -> Bool {
  opaque
  0 <= name < step.size and not is_commanded(step, name) and any lead in 0..name {
    step[lead].meaning is :other(:joins | :filler)
      and step[lead].is_among(vocabulary.in_place_of_verb)
      and is_object(step, lead, name)
  }
}

// The valve is a landmark, or else the verb is forbidden ("not shut", "or shut") or only says how
// something stands ("the shut valve", "is shut").
spec fn is_excused(step: [Word], verb: Int, name: Int) -> Bool {
  0 <= verb < name < step.size
    and ((any at in verb..name { step[at].is_a(:locates) })
      or (verb > 0 and is_no_order(step[verb - 1])))
}

spec fn is_no_order(before_verb: Word) -> Bool {
  before_verb.meaning is :other(:negates | :article | :links)
    or before_verb.is_among(vocabulary.alternatives)
}

// Whether the first word of a clause is known to leave this pipe alone, as "Flush" does, or "Open"
// with something else to open.
spec fn spares(step: [Word], head: Int, pipe: Int) -> Bool {
  0 <= head < pipe < step.size and match step[head].meaning {
    :other(:looks | :spares_pipes | :moves(:shut)) => true
    :other(:moves(:open)) => not is_padding(step, head + 1, pipe)
    :other(:negates) => step[head + 1].meaning is :other(:moves(_))
    else => false
  }
}

// "About the repair" only speaks of work.
spec fn is_work(step: [Word], at: Int) -> Bool {
  0 <= at < step.size
    and (step[at].is_a(:may_work)
      or (step[at].is_a(:works)
        and not (at >= 2
          and step[at - 1].is_a(:article)
          and step[at - 2].meaning is :other(:concerns | :reorders | :looks))))
}

// A step such as "Shut V1." or "Open V1 slowly.", which has to count.
pub spec fn is_bare_command(step: [Word], valve: Size, position: Position) -> Bool {
  is_bare_move(step) and step[0].is_a(:moves(position)) and step[1].meaning == :name(:valve(valve))
}

// So does "Close up P5."
pub spec fn is_bare_closing(step: [Word], pipe: Size) -> Bool {
  is_bare_close_up(step) and step[2].meaning == :name(:pipe(pipe))
}

spec fn is_bare(step: [Word]) -> Bool { is_bare_move(step) or is_bare_close_up(step) }

spec fn is_bare_close_up(step: [Word]) -> Bool {
  (step.size == 3 or (step.size == 4 and step[3].is_a(:stop)))
    and is_close_up(step, 0)
    and step[0].is_a(:moves(:shut))
    and step[1].is_a(:filler)
    and step[2].meaning is :name(:pipe(_))
    and is_like_name(step[2])
}

spec fn is_bare_move(step: [Word]) -> Bool {
  step.size >= 2
    and step[0].meaning is :other(:moves(_))
    and step[1].meaning is :name(:valve(_))
    and is_like_name(step[1])
    and every at in 2..step.size {
      step[at].is_a(:filler) or (step[at].is_a(:stop) and at == step.size - 1)
    }
}
