// Why what a clause makes of its own words keeps the rules, which are about the whole step.
part of sentence

spec fn is_kind_of(words: [Word], kind: Kind) -> Bool {
  match kind {
    :command(position, end) => any verb in 0..words.size {
      is_head(words, 0, verb)
        and words[verb].is_a(:moves(position))
        and verb < end <= words.size
        and every at in verb + 1..end { words[at].is_name() or is_list_padding(words[at]) }
    }
    else => true
  }
}

spec fn is_use_of(words: [Word], step: [Word], is_blocked: Bool, at: Int, use: Use) -> Bool {
  0 <= at < words.size and match use {
    :operates(position) => not is_blocked and has_no_hedge(step, position) and any verb in 0..at {
      is_head(words, 0, verb) and words[verb].is_a(:moves(position)) and is_object(words, verb, at)
    }
    else => true
  }
}

proof fn clause_starts_a_part(step: [Word], start: Int) {
  require starts_clause(step, start)
  claim starts_part(step, start)
}

proof fn use_is_fair(
  network: Network,
  step: [Word],
  start: Int,
  end: Int,
  in_the_way: Map<Size, Text>,
  at: Int,
  use: Use,
) {
  require is_clause(step, start, end) and start <= at < end
  require are_judged(network, step, in_the_way, step.size)
  require is_use_of(step[start..end], step, in_the_way.has(start), at - start, use)
  claim if use is :operates(position) { may_operate(network, step, at, position) }

  clause_starts_a_part(step, start)
  if use is :operates(position) {
    prove every verb in 0..at - start {
      if is_head(step[start..end], 0, verb)
          and step[start + verb].is_a(:moves(position))
          and is_object(step[start..end], verb, at - start) {
        may_operate(network, step, at, position)
      }
    } by {
      prove is_head(step, start, start + verb)
      prove is_command(step, start + verb, position) and is_object(step, start + verb, at)
      prove is_plain(network, step, start + verb, position)
    }
  }
}
