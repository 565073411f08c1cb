// Finds work on a main that's only known by its street.
//
// In "Expose P5 and cut the main", the main is P5. In "Expose P5 and cut the High Street main" it
// needn't be, so that instruction is judged as if it were the whole step.
part of sentence

fn Clause.works_on_street(self, network: Network) -> Bool {
  if not has_role(@words, :works) and not has_role(@words, :about_pipes) { return false }
  seams = @seams()
  for at in 1..seams.size {
    start = seams[at - 1]

    // An instruction is tried alone, and with the remarks that come before the next pipe's name.
    rest = @words[start..]
    size = rest.find_where(word => word.meaning is :name(:pipe(_)) | :unknown_name) else rest.size
    ends = seams[at..].filter(end => end <= start + size)
    for end in ends.first_items(1) + ends.last_items(1) {
      instruction = Clause.new(@step, @start + start, @start + end, none)
      if instruction.works_on_unnamed_pipe() and instruction.names_street(network) { return true }
    }
  }

  false
}

// A street's name may run on into the next clause, as "St. John's Road" does.
fn Clause.names_street(self, network: Network) -> Bool {
  for at in max(@start - network.max_street_words - 1, 0)..min(@end() + 3, @step.size) {
    size = words.mentioned_street_size(network, @step[at..])
    if size == 0 { continue }
    (first, end) = reach_of_street(@step, at, at + size)
    if first < @end() and @start < end { return true }
  }

  false
}

// A street that's set off by a comma reaches the word beyond it, as in "In Mill Lane, cut the main"
// and "Cut the main, in Mill Lane".
fn reach_of_street(step: [Word], start: Size, end: Size) -> (Int, Int) {
  is_set_off = step.get(start - 1) is some(lead)
    and lead.is_among(vocabulary.before_place)
    and (start == 1 or lead.follows_break or step[start - 2].meaning is :other(:joins | :stop))
  (
    if is_set_off and is_comma(step, start - 2) { start - 3 } else { start },
    if is_set_off and is_comma(step, end) { end + 2 } else { end },
  )
}
