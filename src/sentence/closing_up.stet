// Reads "Close up P5", which is the only wording that closes a pipe up.
//
// It's judged as a command to shut a valve is, and it's flagged wherever it doesn't count.
part of sentence

fn says_close_up(words: [Word], verb: Int) -> Bool {
  words.get(verb) is some(close)
    and close.text.lower_ascii() == "close"
    and words.get(verb + 1) is some(up)
    and up.text.lower_ascii() == "up"
}

// Whether the clause starts with "close up" and a list that has a pipe in it. "Close up the P5
// valve" is about a valve.
fn Clause.is_closing_up(self) -> Bool {
  claim if is_bare_close_up(@words) { result }
  claim if result {
    any verb in 0..@words.size { is_head(@words, 0, verb) and is_close_up(@words, verb) }
  }

  :command(:shut, end) = @kind else return false
  verb = find_head(@words) else return false
  purpose = @words.find_where(word => word.is_a(:to)) else @words.size
  says_close_up(@words, verb)
    and names_pipe(@words[..end])
    and not has_role(@words[..purpose], :about_valves)
}

fn Clause.closes_up_pipe(self, at: Size) -> Bool {
  proved require at < @words.size and @words[at].meaning is :name(:pipe(_))
  claim if result {
    @in_the_way is none and has_no_hedge(@step, :shut) and is_in_closing(@words, at)
  }

  claim if is_bare(@step) and is_bare_close_up(@words) and @in_the_way is none { result }

  :command(:shut, end) = @kind else return false
  at < end
    and @is_closing_up()
    and not @opens_up_pipe(at)
    and @use_of_object(:shut, @words[end..]) is :operates(_)
}

// Whether the name is in a list after a "close up" that isn't forbidden, wherever that stands. "Do
// not fully close up P5" counts as forbidden, since a pipe that's partly closed up is still open.
fn is_to_be_closed_up(words: [Word], name: Size) -> Bool {
  verb = find_before_list(words, name) else return false
  before = words[..verb]
  says_close_up(words, verb)
    and not (last_non_filler(before) is some(lead) and forbids(lead, before))
}

// Returns a doubt for each pipe that the clause says to close up, and that doesn't count as closed.
fn Clause.doubtful_closings(self) -> List<Action> {
  claim every action in result { action is :doubt(_) }
  claim if @words.size == 0 or (is_bare(@step) and @is_bare_or_empty()) { result.size == 0 }

  var doubts = List<Action>()
  for at, word in @words {
    :name(:pipe(pipe)) = word.meaning else continue
    if is_to_be_closed_up(@words, at) and not @closes_up_pipe(at) {
      doubts.push(:doubt(:not_closed_up(pipe, @in_the_way else hedge_against(@step, :shut))))
    }
  }

  doubts
}
