// README.md's rule for plain commands, as the claims state it.
//
// This says what a plain command looks like, and sentence/plain.stet finds out. They share only the
// tests on a word or its neighbors, so don't make either one call the other's logic.
part of sentence

spec fn is_plain(network: Network, step: [Word], verb: Int, position: Position) -> Bool {
  opaque
  has_plain_lead(network, step, verb, position) and has_plain_tail(network, step, verb, position)
}

// Each earlier part of the sentence starts with a verb that the editor knows.
spec fn has_plain_lead(network: Network, step: [Word], verb: Int, position: Position) -> Bool {
  any since in 0..=verb {
    starts_sentence(step, since) and are_plain_parts(network, step, since, verb, position)
  }
}

spec fn starts_sentence(step: [Word], at: Int) -> Bool {
  at == 0 or (0 < at <= step.size and ends_sentence(step, at - 1))
}

spec fn are_plain_parts(
  network: Network,
  step: [Word],
  since: Int,
  end: Int,
  position: Position,
) -> Bool {
  every head in since..end {
    if heads_part(step, head) {
      is_verb(step[head])
        or is_within_a_command(network, step, head)
        or (position == :open
          and step[head].is_among(vocabulary.before_opening)
          and every earlier in since..head { not heads_part(step, earlier) })
    }
  }
}

spec fn ends_part(step: [Word], at: Int) -> Bool {
  0 <= at < step.size
    and (step[at].is_a(:stop) or (step[at].is_a(:joins) and not is_between_names(step, at)))
}

spec fn starts_part(step: [Word], at: Int) -> Bool { at == 0 or ends_part(step, at - 1) }

// Whether this is the first word from `start` on, apart from words such as "first".
spec fn is_head(step: [Word], start: Int, head: Int) -> Bool {
  0 <= start <= head < step.size
    and not step[head].is_a(:filler)
    and every at in start..head { step[at].is_a(:filler) }
}

spec fn heads_part(step: [Word], head: Int) -> Bool {
  not ends_part(step, head)
    and any start in 0..=head { starts_part(step, start) and is_head(step, start, head) }
}

// As "outside" is in "Shut V2 at High Street, outside the bank", where it starts no new part.
spec fn is_within_a_command(network: Network, step: [Word], at: Int) -> Bool {
  opaque
  any verb in 0..min(at, step.size) {
    step[verb].meaning is :other(:moves(position)) and is_within(network, step, verb, position, at)
  }
}

spec fn is_within(network: Network, step: [Word], verb: Int, position: Position, at: Int) -> Bool {
  (any name in at..step.size { is_object(step, verb, name) and is_like_name(step[name]) })
    or any end in at + 1..=step.size { is_plain_up_to(network, step, verb, position, end) }
}

// Whether this name is in the list straight after the verb.
spec fn is_object(step: [Word], verb: Int, name: Int) -> Bool {
  0 <= verb < name < step.size
    and step[name].is_name()
    and every at in verb + 1..name { step[at].is_name() or is_list_padding(step[at]) }
}

// After the names, there's only what's allowed, until the sentence ends or another instruction
// begins.
spec fn has_plain_tail(network: Network, step: [Word], verb: Int, position: Position) -> Bool {
  any end in verb + 1..=step.size {
    is_plain_up_to(network, step, verb, position, end) and is_over_at(step, end)
  }
}

spec fn is_over_at(step: [Word], at: Int) -> Bool {
  at == step.size
    or (0 <= at < step.size
      and (ends_sentence(step, at)
        or (step[at].is_a(:joins) and not is_pause(step[at]))
        or (is_pause(step[at]) and has_verb_first(step[at + 1..]))))
}

spec fn has_verb_first(rest: [Word]) -> Bool {
  any head in 0..rest.size { is_head(rest, 0, head) and is_verb(rest[head]) }
}

spec fn is_plain_up_to(
  network: Network,
  step: [Word],
  verb: Int,
  position: Position,
  end: Int,
) -> Bool {
  opaque
  0 <= verb and end <= step.size and any list_end in verb + 1..=end {
    is_plain_list(step[verb + 1..list_end])
      and not list_goes_on(step, list_end)
      and are_allowed(network, step, step[verb + 1..list_end], position, list_end, end)
  }
}

// "The" and "main" may come before a name, but not after one.
spec fn is_plain_list(list: [Word]) -> Bool {
  every at, word in list {
    is_like_name(word)
      or word.is_a(:joins)
      or is_command_padding(word)
      or (word.meaning is :other(:article | :about_pipes) and is_before_name(list, at))
  }
}

spec fn is_before_name(list: [Word], at: Int) -> Bool {
  at <= list.size and any start in 0..=at {
    (start == 0 or list[start - 1].is_a(:joins))
      and every since in start..at { not is_like_name(list[since]) }
  }
}

spec fn is_padding(step: [Word], start: Int, end: Int) -> Bool {
  0 <= start and end <= step.size and every at in start..end { is_list_padding(step[at]) }
}

// As it does after V1 in "Shut V1 and the valve V2".
spec fn list_goes_on(step: [Word], end: Int) -> Bool {
  any name in end..step.size {
    is_padding(step, end, name)
      and is_like_name(step[name])
      and any at in end..name { step[at].is_a(:joins) }
  }
}

// Whether these words can be divided into things that may follow the names.
spec fn are_allowed(
  network: Network,
  step: [Word],
  names: [Word],
  position: Position,
  start: Int,
  end: Int,
) -> Bool {
  decreases max(end - start, 0)

  start == end
    or (0 <= start and end <= step.size and any last in start..end {
      are_allowed(network, step, names, position, start, last)
        and not is_over_at(step, last)
        and is_allowed(network, step[last..], end - last, names, position)
    })
}

// Whether the first `size` words are a word of padding, a place, a purpose or an opening's amount.
spec fn is_allowed(
  network: Network,
  rest: [Word],
  size: Int,
  names: [Word],
  position: Position,
) -> Bool {
  opaque
  if size < 1 or size > rest.size { return false }
  (size == 1 and (is_command_padding(rest[0]) or is_pause(rest[0])))
    or (rest[0].is_among(vocabulary.before_place) and is_place(network, rest[1..size], names))
    or (rest[0].is_a(:to)
      and has_verb_first(rest[1..])
      and every at in 0..size { not ends_part(rest, at) })
    or (position == :open and is_amount(rest, size))
}

spec fn is_place(network: Network, place: [Word], names: [Word]) -> Bool {
  place.size > 0
    and (is_street(network, place)
      or is_place_of_a_valve(network, place, names)
      or is_list_of_pipes(place))
}

spec fn is_place_of_a_valve(network: Network, place: [Word], names: [Word]) -> Bool {
  any name in names {
    name.meaning is :name(:valve(at))
      and at < network.valves.size
      and is_phrase(network.valves[at].place, place)
  }
}

spec fn is_list_of_pipes(place: [Word]) -> Bool {
  place.size % 2 == 1 and every at, word in place {
    if at % 2 == 0 { word.meaning is :name(:pipe(_)) } else { word.is_a(:joins) }
  }
}

spec fn is_amount(rest: [Word], size: Int) -> Bool {
  1 <= size <= rest.size
    and (rest[size - 1].is_a(:partly) or rest[size - 1].is_among(vocabulary.ends_amount))
    and every at in 0..size { may_be_in_amount(rest, at) }
}

spec fn may_be_in_amount(rest: [Word], at: Int) -> Bool {
  0 <= at < rest.size
    and (rest[at].is_a(:partly)
      or rest[at].is_among(vocabulary.ends_amount)
      or rest[at].is_among(vocabulary.within_amount)
      or counts_turns(rest[at..]))
}
