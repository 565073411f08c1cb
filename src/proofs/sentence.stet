// Why what a clause makes of its own words keeps the rules, which are about the whole step.
part of sentence

spec fn are_accounted_for(step: [Word], found: [Finding], end: Int) -> Bool {
  every at in 0..min(end, step.size) {
    may_pass_over(step, at) or any finding in found { finding.at == at }
  }
}

spec fn is_kind_of(words: [Word], kind: Kind) -> Bool {
  if kind is :unknown {
    return words.size == 0 or words[0].meaning is not :other(:moves(_))
  }

  any head in 0..words.size {
    is_head(words, 0, head) and match kind {
      :command(position, end) => words[head].is_a(:moves(position))
        and head < end <= words.size
        and (every at in head + 1..end { words[at].is_name() or is_list_padding(words[at]) })
        and every name in end..words.size {
          not (words[name].is_name() and is_padding(words, head + 1, name))
        }
      :prohibition => words[head].is_a(:negates)
        and head + 1 < words.size
        and words[head + 1].meaning is :other(:moves(_))
      :look => words[head].is_a(:looks)
      :harmless => words[head].is_a(:spares_pipes)
      :unknown => true
    }
  }
}

spec fn is_use_of(words: [Word], step: [Word], is_blocked: Bool, at: Int, use: Use) -> Bool {
  0 <= at < words.size and match words[at].meaning {
    :name(:valve(_)) => match use {
      :operates(position) => not is_blocked and has_no_hedge(step, position) and any verb in 0..at {
        is_head(words, 0, verb)
          and words[verb].is_a(:moves(position))
          and is_object(words, verb, at)
      }
      :confirms(_) => has_no_command(words, at)
      :mentions => has_no_command(words, at) and every verb in 0..at {
        if words[verb].meaning is :other(:moves(_)) { is_excused(words, verb, at) }
      }
      else => true
    }
    :name(:pipe(_)) => (use is :opens_up or is_spared(words, at))
      and if use is :closes_up {
        not is_blocked and has_no_hedge(step, :shut) and is_in_closing(words, at)
      } else {
        true
      }
    else => true
  }
}

spec fn is_verbless_in(words: [Word], name: Int) -> Bool {
  0 <= name < words.size and has_no_command(words, name) and any lead in 0..name {
    words[lead].is_among(vocabulary.in_place_of_verb) and is_object(words, lead, name)
  }
}

spec fn is_work_or_doubt(word: Word, use: Use) -> Bool {
  match word.meaning {
    :name(:pipe(_)) => use is :opens_up
    :name(:valve(_)) => use is :unclear | :blocked_by(_) | :hedged_by(_)
    else => true
  }
}

proof fn verbless_name_is_in_its_clause(step: [Word], start: Int, end: Int, at: Int) {
  require is_clause(step, start, end) and start <= at < end
  claim if has_no_verb(step, at) { is_verbless_in(step[start..end], at - start) }
}

spec fn is_in_closing(words: [Word], name: Int) -> Bool {
  any verb in 0..name {
    is_head(words, 0, verb)
      and words[verb].is_a(:moves(:shut))
      and is_close_up(words, verb)
      and is_object(words, verb, name)
  }
}

spec fn has_no_command(words: [Word], name: Int) -> Bool {
  every verb in 0..words.size {
    not (is_head(words, 0, verb)
      and words[verb].meaning is :other(:moves(_))
      and is_object(words, verb, name))
  }
}

spec fn is_spared(words: [Word], pipe: Int) -> Bool {
  (every at in 0..words.size { not is_work(words, at) })
    and any head in 0..pipe { is_head(words, 0, head) and spares(words, head, pipe) }
}

proof fn clause_starts_a_part(step: [Word], start: Int) {
  require starts_clause(step, start)
  claim starts_part(step, start)
}

proof fn use_is_fair(
  network: Network,
  step: [Word],
  start: Int,
  end: Int,
  in_the_way: Map<Size, Text>,
  at: Int,
  use: Use,
) {
  require is_clause(step, start, end) and start <= at < end
  require are_judged(network, step, in_the_way, step.size)
  require is_use_of(step[start..end], step, in_the_way.has(start), at - start, use)
  claim if step[at].meaning is :name(:valve(_)) and use is :operates(position) {
    may_operate(network, step, at, position)
  }

  claim if step[at].meaning is :name(:valve(_)) and use is :confirms(_) {
    not is_commanded(step, at)
  }

  claim if step[at].meaning is :name(:valve(_)) and use is :mentions { may_pass_over(step, at) }
  claim if step[at].meaning is :name(:pipe(_)) and use is not :opens_up { may_pass_over(step, at) }
  claim if step[at].meaning is :name(:pipe(_)) and use is :closes_up {
    may_close_up(network, step, at)
  }

  claim if step[at].meaning is :other(_) { may_pass_over(step, at) }

  clause_starts_a_part(step, start)
}

spec fn is_just_the_command(step: [Word], found: [Finding]) -> Bool {
  found.size == 1 and match found[0].action {
    :move(valve, position) => is_bare_command(step, valve, position)
    :close_up(pipe) => is_bare_closing(step, pipe)
    else => false
  }
}

spec fn Clause.is_bare_or_empty(self) -> Bool {
  @words.size == 0 or (is_bare(@words) and @in_the_way is none)
}

// Where a bare command has its name.
spec fn bare_name(step: [Word]) -> Int {
  if is_bare_move(step) { 1 } else { 2 }
}

spec fn are_known(heads: [Word], position: Position) -> Bool {
  every at, word in heads {
    is_verb(word) or (at == 0 and position == :open and word.is_among(vocabulary.before_opening))
  }
}

// Whether each command that starts before `end` is plain, or else has a word in its way.
spec fn are_judged(network: Network, step: [Word], in_the_way: Map<Size, Text>, end: Int) -> Bool {
  every start in 0..min(end, step.size) {
    every verb in start..step.size {
      if starts_part(step, start)
          and is_head(step, start, verb)
          and step[verb].meaning is :other(:moves(position)) {
        in_the_way.has(start) or is_plain(network, step, verb, position)
      }
    }
  }
}
