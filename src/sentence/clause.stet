// A clause, the kind of verb that it starts with, and what the other parts need to know of it.
part of sentence

// What a clause's first word makes of it.
type Kind =
  // The names in the list after the verb, which ends at this word, are its objects.
  | command(Position, Size)
  | prohibition
  | look
  | harmless
  | unknown

// `start` is where its words are in the step. `in_the_way` is the first word that keeps a command
// from being plain.
type Clause { words: [Word], step: [Word], start: Size, kind: Kind, in_the_way: Text? }
  claim is_kind_of(@words, @kind)

fn Clause.new(step: [Word], start: Size, end: Size, take in_the_way: Text?) -> Clause {
  words = step[start..end]
  Clause { words, step, start, kind: kind_of(words), in_the_way }
}

fn Clause.end(self) -> Size { @start + @words.size }

fn kind_of(words: [Word]) -> Kind {
  claim is_kind_of(words, result)

  head = find_head(words) else return :unknown
  match words[head].meaning {
    :other(:moves(position)) => :command(position, end_of_list(words, head + 1))
    :other(:negates) if words.get(head + 1)?.meaning is some(:other(:moves(_))) => :prohibition
    :other(:looks) => :look
    :other(:spares_pipes) => :harmless
    else => :unknown
  }
}

// "If it is dry" and "after the repair" say when, and don't tell the crew to do anything. But "if
// cracked take it out" does, and "When ready grind through" has no other clause to say it of.
fn Clause.is_instruction(self) -> Bool {
  at = find_head(@words) else return false
  head = @words[at]
  if head.meaning is not :other(:hedges | :reorders) { return true }
  has_object =
    @words.find_last_where(word => word.is_a(:refers_back)) is some(last) and last > at + 1
  if has_object and head.is_among(vocabulary.conditions) { return true }
  is_set_off = head.follows_break
    or is_comma(@step, @start - 1)
    or is_comma(@step, @end())
    or (@step.get(@end()) is some(after) and after.is_among("then"))
  not is_set_off
}

fn Clause.has_work(self) -> Bool {
  claim if result { has_role(@words, :works) }
  claim if not result {
    every at, word in @words {
      if word.is_a(:works) { not is_work(@words, at) }
    }
  }

  for at, word in @words {
    if word.is_a(:works) and not is_only_spoken_of(@words[..at]) { return true }
  }

  false
}

// "Start the repair" is work. "After the repair" and "check the repair" only speak of it.
fn is_only_spoken_of(before: [Word]) -> Bool {
  before.last_items(2) is [lead, article]
    and article.is_a(:article)
    and lead.meaning is :other(:concerns | :reorders | :looks)
}

fn Clause.may_have_work(self) -> Bool { has_role(@words, :may_work) or @has_unknown_purpose() }

// As in "Expose P3 to split it". A capital letter starts the name of a place, unless the whole word
// is in capitals.
fn Clause.has_unknown_purpose(self) -> Bool {
  claim if result { has_role(@words, :to) }

  for at, word in @words {
    if not word.is_a(:to) { continue }
    verb = head_of(@words[at + 1..]) else continue
    if verb.is_a(:ordinary) and (verb.text[0] is 'a'..='z' or is_in_capitals(verb)) { return true }
  }

  false
}

fn Clause.has_unknown_name(self) -> Bool { @words.any(word => word.meaning is :unknown_name) }

fn Clause.names_own_valve(self) -> Bool {
  claim if is_bare_move(@words) { result }

  for at, word in @words {
    if word.meaning is :name(:valve(_)) and not @is_landmark(at) { return true }
  }

  false
}

// As in "Cut P3 between V2 and V3".
fn Clause.is_landmark(self, at: Size) -> Bool {
  claim if result {
    any start in 0..at {
      @words[start].is_a(:locates)
        and every later in start..@words.size { @words[later].meaning is not :other(:moves(_)) }
    }
  }

  start = @words[..at].find_last_where(word => word.is_a(:locates)) else return false
  at < end_of_list(@words, start + 1) and not speaks_of_a_position(@words[start..])
}

// Returns the word before a clause that has no verb and only goes on with its list, as in "Open V2
// and the Mill Lane sluice".
fn Clause.item_before(self) -> Word? {
  if not has_role(@words.first_items(1), :article) { return none }
  before = @step[..@start]
  if not has_role(before.last_items(1), :joins) { return none }
  before.last_where(word => word.meaning is not :other(:joins | :filler))
}

fn Clause.listed_after(self) -> Asset? {
  if @item_before()?.meaning is some(:name(asset)) { asset } else { none }
}
