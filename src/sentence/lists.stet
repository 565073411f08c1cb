// Finds the ends of a list of names, such as "the valves V1, V2 and V3".
part of sentence

fn is_list_padding(word: Word) -> Bool {
  word.meaning is :other(:joins | :article | :filler | :about_valves | :about_pipes)
}

fn is_part_of_list(word: Word) -> Bool { word.is_name() or is_list_padding(word) }

// "Shut V4, tomorrow" has an unknown word in a name's place, but that's a remark.
fn is_like_name(word: Word) -> Bool { word.is_name() and name_letters(word.text) is not none }

fn starts_with_name(words: [Word]) -> Bool {
  claim result == leads_to_name(words, 0)

  words.first_where(word => not is_list_padding(word)) is some(first) and first.is_name()
}

fn is_between_names(step: [Word], at: Size) -> Bool {
  step[..at].last_where(word => not is_list_padding(word)) is some(before)
    and step[at..].first_where(word => not is_list_padding(word)) is some(after)
    and is_like_name(before)
    and is_like_name(after)
}

// Returns the position of the last word before the list that has this name in it.
fn find_before_list(words: [Word], name: Size) -> Size? {
  words[..name].find_last_where(word => not is_part_of_list(word))
}

// Returns the position after the last name in a list such as "the valves V1, V2 and V3".
fn end_of_list(words: [Word], start: Size) -> Size {
  proved require start <= words.size
  claim start <= result <= words.size and (result == start or words[result - 1].is_name())
  claim every at in start..result { words[at].is_name() or is_list_padding(words[at]) }
  claim every name in result..words.size {
    if words[name].is_name() and is_padding(words, result, name) {
      result > start and every at in result..name { not words[at].is_a(:joins) }
    }
  }

  var end = start, expects_name = true
  for at in start..words.size {
    invariant start <= end <= at
      and (end == start or words[end - 1].is_name())
      and is_padding(words, end, at)
    invariant expects_name == (end == start or any done in end..at { words[done].is_a(:joins) })

    if words[at].is_name() and expects_name {
      (end, expects_name) = (at + 1, false)
    } else if words[at].is_a(:joins) {
      expects_name = true
    } else if not is_list_padding(words[at]) {
      break
    }
  }

  end
}
