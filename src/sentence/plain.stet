// Decides whether a command is plain, by the rule in README.md.
//
// This only lists what's allowed. A word that nothing here accounts for is in the way.
part of sentence

// For each command that isn't plain, returns where its clause starts and the first word in the way.
fn find_words_in_the_way(network: Network, step: [Word]) -> Map<Size, Text> {
  claim are_judged(network, step, result, step.size)
  claim if is_bare(step) { not result.has(0) }

  var in_the_way = Map<Size, Text>()

  // The words that start the sentence's parts so far, and how far its latest command reached.
  // A comma or a full stop in a valve's place doesn't start a new part.
  var heads = List<Word>(), reached: Size = 0
  var next: Size = 0
  spec var since = 0  // where the sentence starts
  while next < step.size {
    invariant if next == 0 { heads.size == 0 }
    invariant are_judged(network, step, in_the_way, next)
    invariant 0 <= since <= next and starts_sentence(step, since)

    // So to judge the earlier parts, it's enough to look at `heads`.
    invariant every position: Position {
      if are_known(heads, position) { are_plain_parts(network, step, since, next, position) }
    }

    invariant if heads.size == 0 {
      reached <= next and every earlier in since..next { not heads_part(step, earlier) }
    }

    invariant every at in next..reached { is_within_a_command(network, step, at) }

    start = next
    end = end_of_part(step, start)
    next = end + 1
    if start > reached and ends_sentence(step, start - 1) {
      heads.clear()
      spec since = start
    }

    head = start + (find_head(step[start..end]) else continue)

    prove every position: Position {
      if are_known(heads, position) { are_plain_parts(network, step, since, head, position) }
    }

    is_own_part = head >= reached
    if step[head].meaning is :other(:moves(position)) {
      (stop, is_over) = read_command(network, step, head + 1, position)
      if not is_over { in_the_way[start] = step[stop].text }
      if first_stray_head(heads, position) is some(word) { in_the_way[start] = word }
      reached = stop
    } else if find_buried_command(step[start..end]) is some(position) {
      in_the_way[start] = first_stray_head(heads, position) else step[head].text
    }

    if is_own_part { heads.push(step[head]) }
  }

  in_the_way
}

fn first_stray_head(heads: [Word], position: Position) -> Text? {
  claim (result is none) == are_known(heads, position)

  for at, word in heads {
    says_when = at == 0 and position == :open and word.is_among(vocabulary.before_opening)
    if not is_verb(word) and not says_when { return word.text }
  }

  none
}

// Returns the position asked for by a command that doesn't start its clause, as in "In an emergency
// shut V4". The verbs in "Do not open or shut V4" and "the shut valve V4" aren't commands.
fn find_buried_command(words: [Word]) -> Position? {
  head = try find_head(words)
  for at in head + 1..words.size - 1 {
    if words[at].meaning is :other(:moves(position))
        and words[at - 1].meaning is not :other(:negates | :article | :to)
        and not words[at - 1].is_among(vocabulary.alternatives)
        and starts_object(words[at + 1]) {
      return position
    }
  }

  none
}

fn starts_object(word: Word) -> Bool {
  word.is_name() or word.meaning is :other(:article | :filler | :about_valves | :refers_back)
}

// Reads what follows the verb. Returns where it stopped, and whether the command was over there.
fn read_command(network: Network, step: [Word], start: Size, position: Position) -> (Size, Bool) {
  proved require 1 <= start <= step.size
  claim if is_bare(step) and start == 1 { result.1 }
  claim if result.1 { has_plain_tail(network, step, start - 1, position) }
  claim result.0 <= step.size
    and every at in start..result.0 { is_within(network, step, start - 1, position, at) }

  list = step[start..end_of_list(step, start)]
  names = list[..list.find_last_where(word => is_like_name(word)).map(at => at + 1) else 0]

  if find_stray_in_list(names) is some(at) { return (start + at, false) }

  var at = start + names.size
  while at < step.size and not ends_command(step, at) {
    invariant start + names.size <= at <= step.size
      and are_allowed(network, step, names, position, start + names.size, at)

    prove is_plain_up_to(network, step, start - 1, position, at)
    size = allowed_size(network, step[at..], names, position)
    if size == 0 { return (at, false) }
    at += size
  }

  prove is_plain_up_to(network, step, start - 1, position, at)
  (at, true)
}

// As in "Shut V3 and crack V4" or "Close the V3 main and V4".
fn find_stray_in_list(list: [Word]) -> Size? {
  claim if result is some(at) { at < list.size } else { is_plain_list(list) }
  claim if result is some(at) { not is_like_name(list[at]) }

  var expects_name = true
  for at, word in list {
    invariant if expects_name { is_before_name(list, at) }

    if is_like_name(word) or word.is_a(:joins) {
      expects_name = word.is_a(:joins)
    } else if not is_command_padding(word)
        and not (expects_name and word.meaning is :other(:article | :about_pipes)) {
      return at
    }
  }

  none
}

// Returns how many of the first words make up one thing that may follow these names, or 0.
fn allowed_size(network: Network, rest: [Word], names: [Word], position: Position) -> Size {
  claim result == 0 or is_allowed(network, rest, result, names, position)
  claim result <= rest.size
  claim if rest[0].is_a(:filler) or is_pause(rest[0]) { result == 1 }

  word = rest[0]
  if is_command_padding(word) or is_pause(word) { return 1 }
  if word.is_among(vocabulary.before_place) {
    size = place_size(network, rest[1..], names)
    return if size > 0 { 1 + size } else { 0 }
  }

  // A purpose is the rest of its part.
  if word.is_a(:to) and starts_with_verb(rest[1..]) { return end_of_part(rest, 0) }
  if position == :open { amount_size(rest) } else { 0 }
}

// Returns how many of the first words name pipes, a street, or the place of one of the valves.
fn place_size(network: Network, rest: [Word], names: [Word]) -> Size {
  claim result == 0 or (result <= rest.size and is_place(network, rest[..result], names))

  var size = words.street_size(network, rest)
  for name in names {
    invariant size == 0 or (size <= rest.size and is_place(network, rest[..size], names))

    if name.meaning is :name(:valve(valve)) {
      size = max(size, words.phrase_size(network.valves[valve].place, rest))
    }
  }

  // In "on P3 and P4", the "and" doesn't start another instruction.
  var at: Size = 0
  while names_pipe(rest[at..].first_items(1)) {
    invariant at % 2 == 0 and at <= rest.size and every done in 0..at {
      if done % 2 == 0 { rest[done].meaning is :name(:pipe(_)) } else { rest[done].is_a(:joins) }
    }

    size = max(size, at + 1)
    if not has_role(rest[at + 1..].first_items(1), :joins) { break }
    at += 2
  }

  size
}

// Returns how many of the first words say how far to open a valve, as "a quarter turn" does.
fn amount_size(rest: [Word]) -> Size {
  claim result == 0 or is_amount(rest, result)

  var size: Size = 0
  for at, word in rest {
    invariant every done in 0..at { may_be_in_amount(rest, done) }

    if word.is_a(:partly) or (at > 0 and word.is_among(vocabulary.ends_amount)) {
      size = at + 1
    } else if not word.is_among(vocabulary.within_amount) and not counts_turns(rest[at..]) {
      break
    }
  }

  size
}

// As in "two turns" or "1/4 of a turn", but not "0 turns".
fn counts_turns(rest: [Word]) -> Bool {
  [count, next, ..] = rest else return false
  is_figure = count.text.chars.all(c => c is '0'..='9' | '.' | '/')
    and count.text.chars.any(c => c is '1'..='9')
  (is_figure or count.is_among(vocabulary.numbers)) and next.is_among(vocabulary.after_number)
}

// Whether the sentence ends with this word, or its next instruction begins after it.
fn ends_command(step: [Word], at: Size) -> Bool {
  claim result == is_over_at(step, at)

  if ends_sentence(step, at) { return true }
  if is_pause(step[at]) { starts_with_verb(step[at + 1..]) } else { step[at].is_a(:joins) }
}

// Unlike a list's padding, such as "the" and "main", these may also come after a name.
fn is_command_padding(word: Word) -> Bool {
  word.is_a(:filler) or word.is_among(vocabulary.valve_nouns)
}
