// Why what a clause makes of its own words keeps the rules, which are about the whole step.
part of sentence

spec fn are_accounted_for(step: [Word], found: [Finding], end: Int) -> Bool {
  every at in 0..min(end, step.size) {
    may_pass_over(step, at) or any finding in found { finding.at == at }
  }
}

spec fn is_kind_of(words: [Word], kind: Kind) -> Bool {
  if kind is :unknown {
    return words.size == 0 or words[0].meaning is not :other(:moves(_))
  }

  any head in 0..words.size {
    is_head(words, 0, head) and match kind {
      :command(position, end) => words[head].is_a(:moves(position))
        and head < end <= words.size
        and (every at in head + 1..end { words[at].is_name() or is_list_padding(words[at]) })
        and every name in end..words.size {
          not (words[name].is_name() and is_padding(words, head + 1, name))
        }
      :prohibition => words[head].is_a(:negates)
        and head + 1 < words.size
        and words[head + 1].meaning is :other(:moves(_))
      :look => words[head].is_a(:looks)
      :harmless => words[head].is_a(:spares_pipes)
      :unknown => true
    }
  }
}

spec fn is_use_of(words: [Word], step: [Word], is_blocked: Bool, at: Int, use: Use) -> Bool {
  0 <= at < words.size and match words[at].meaning {
    :name(:valve(_)) => match use {
      :operates(position) => not is_blocked and has_no_hedge(step, position) and any verb in 0..at {
        is_head(words, 0, verb)
          and words[verb].is_a(:moves(position))
          and is_object(words, verb, at)
      }
      :confirms(_) => has_no_command(words, at)
      :mentions => has_no_command(words, at) and every verb in 0..at {
        if words[verb].meaning is :other(:moves(_)) { is_excused(words, verb, at) }
      }
      else => true
    }
    :name(:pipe(_)) => use is :opens_up or is_spared(words, at)
    else => true
  }
}

spec fn has_no_command(words: [Word], name: Int) -> Bool {
  every verb in 0..words.size {
    not (is_head(words, 0, verb)
      and words[verb].meaning is :other(:moves(_))
      and is_object(words, verb, name))
  }
}

spec fn is_spared(words: [Word], pipe: Int) -> Bool {
  (every at in 0..words.size { not is_work(words, at) })
    and any head in 0..pipe { is_head(words, 0, head) and spares(words, head, pipe) }
}

proof fn clause_starts_a_part(step: [Word], start: Int) {
  require starts_clause(step, start)
  claim starts_part(step, start)
}

proof fn use_is_fair(
  network: Network,
  step: [Word],
  start: Int,
  end: Int,
  in_the_way: Map<Size, Text>,
  at: Int,
  use: Use,
) {
  require is_clause(step, start, end) and start <= at < end
  require are_judged(network, step, in_the_way, step.size)
  require is_use_of(step[start..end], step, in_the_way.has(start), at - start, use)
  claim if step[at].meaning is :name(:valve(_)) and use is :operates(position) {
    may_operate(network, step, at, position)
  }

  claim if step[at].meaning is :name(:valve(_)) and use is :confirms(_) {
    not is_commanded(step, at)
  }

  claim if step[at].meaning is :name(:valve(_)) and use is :mentions { may_pass_over(step, at) }
  claim if step[at].meaning is :name(:pipe(_)) and use is not :opens_up { may_pass_over(step, at) }
  claim if step[at].meaning is :other(_) { may_pass_over(step, at) }

  clause_starts_a_part(step, start)
  if step[at].meaning is :name(:valve(_)) and use is :confirms(_) | :mentions {
    command_is_in_the_clause(step, start, end, at)
  }

  if step[at].meaning is :name(:valve(_)) and use is :mentions {
    valve_is_passed_over(step, start, end, at)
  }

  if step[at].meaning is :name(:pipe(_)) and use is not :opens_up {
    pipe_is_passed_over(step, start, end, at)
  }

  if step[at].meaning is :name(:valve(_)) and use is :operates(position) {
    prove every verb in 0..at - start {
      if is_head(step[start..end], 0, verb)
          and step[start + verb].is_a(:moves(position))
          and is_object(step[start..end], verb, at - start) {
        may_operate(network, step, at, position)
      }
    } by {
      prove is_head(step, start, start + verb)
      prove is_command(step, start + verb, position) and is_object(step, start + verb, at)
      prove is_plain(network, step, start + verb, position)
    }
  }
}

// A list never runs past the end of a clause, so a valve's command is the head of its own clause.
proof fn command_is_in_the_clause(step: [Word], start: Int, end: Int, name: Int) {
  require is_clause(step, start, end) and start <= name < end
  require has_no_command(step[start..end], name - start)
  claim not is_commanded(step, name)

  prove every verb in 0..name {
    if step[verb].meaning is :other(:moves(_)) and heads_clause(step, verb) {
      not is_object(step, verb, name)
    }
  } by {
    if verb < start {
      if is_object(step, verb, name) { list_leads_to_name(step, start - 1, name) }
    } else {
      prove is_head(step, start, verb)
      prove is_head(step[start..end], 0, verb - start)
      prove not is_object(step[start..end], verb - start, name - start)
    }
  }
}

proof fn list_leads_to_name(step: [Word], start: Int, name: Int) {
  require 0 <= start <= name < step.size and step[name].is_name()
  require every at in start..name { step[at].is_name() or is_list_padding(step[at]) }
  claim leads_to_name(step, start)
  decreases name - start

  if not step[start].is_name() { list_leads_to_name(step, start + 1, name) }
}

proof fn valve_is_passed_over(step: [Word], start: Int, end: Int, name: Int) {
  require is_clause(step, start, end)
    and start <= name < end
    and step[name].meaning is :name(:valve(_))
  require not is_commanded(step, name)
  require every verb in 0..name - start {
    if step[start..end][verb].meaning is :other(:moves(_)) {
      is_excused(step[start..end], verb, name - start)
    }
  }

  claim may_pass_over(step, name)

  prove every verb in start..name {
    if step[verb].meaning is :other(:moves(_)) { is_excused(step, verb, name) }
  } by {
    prove is_excused(step[start..end], verb - start, name - start)
  }
}

proof fn pipe_is_passed_over(step: [Word], start: Int, end: Int, pipe: Int) {
  require is_clause(step, start, end)
    and start <= pipe < end
    and step[pipe].meaning is :name(:pipe(_))
  require is_spared(step[start..end], pipe - start)
  claim may_pass_over(step, pipe)

  prove every at in start..end { not is_work(step, at) } by {
    prove not is_work(step[start..end], at - start)
  }

  prove every head in 0..pipe - start {
    if is_head(step[start..end], 0, head) and spares(step[start..end], head, pipe - start) {
      may_pass_over(step, pipe)
    }
  } by {
    prove is_head(step, start, start + head)
    prove heads_clause(step, start + head) and spares(step, start + head, pipe)
    prove every other in start + head..step.size {
      if is_unbroken(step, start + head, other) { not is_work(step, other) }
    }
  }
}

spec fn is_just_the_move(step: [Word], found: [Finding]) -> Bool {
  found.size == 1
    and found[0].action is :move(valve, position)
    and is_bare_command(step, valve, position)
}
