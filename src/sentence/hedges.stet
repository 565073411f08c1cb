// Finds the doubtful words, such as "if" and "half", that stop even a plain command.
part of sentence

// Returns a word, from anywhere in the step, that leaves it uncertain whether a valve gets to this
// position in time. Opening a valve partly, or early, still lets water through.
fn hedge_against(step: [Word], position: Position) -> Text? {
  claim if result is none { has_no_hedge(step, position) }
  claim if is_bare(step) { result is none }

  has_pipe = names_pipe(step)
  for at, word in step {
    is_hedge = match word.meaning {
      :other(:hedges | :negates) => true
      :other(:partly) => position == :shut and not only_limits_opening(step, at)
      :other(:reorders) => position == :shut and has_pipe
      else => false
    }

    if is_hedge { return word.text }
  }

  none
}

// As "quarter" does in "Open V10 a quarter turn. Shut V6.", where it says nothing about V6.
fn only_limits_opening(step: [Word], at: Size) -> Bool {
  proved require at < step.size
  claim if result { is_about_opening(step, at) }

  name = step[..at].find_last_where(word => not may_lead_to_amount(word)) else return false
  verb = find_before_list(step, name) else return false
  step[name].meaning is :name(:valve(_))
    and step[verb].is_a(:moves(:open))
    and last_non_filler(step[..verb])?.meaning is none | some(:other(:joins | :stop))
    and not sentence_has_shutting(step, at)
}

fn may_lead_to_amount(word: Word) -> Bool {
  word.meaning is :other(:filler | :partly) or word.is_among(vocabulary.within_amount)
}

fn sentence_has_shutting(step: [Word], at: Size) -> Bool {
  proved require at < step.size
  claim result or is_apart_from_shuttings(step, at)

  var has_shutting = false
  for other, word in step {
    if word.is_a(:moves(:shut)) { has_shutting = true }
    if not ends_sentence(step, other) { continue }
    if other > at { break }
    has_shutting = false
  }

  has_shutting
}
