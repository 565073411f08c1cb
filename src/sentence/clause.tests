import ../answers { flags_of, left_open_of, name_the_valve, notes_of, p3_is_live }

test "a condition or an errand isn't work on the step's pipe" {
  expect reading(
    each(
      "Flush P3, if needed",
      "Flush P3 (if needed)",
      "Flush P3. When it runs clear, take a chlorine sample.",
      "If it's cloudy then flush P3 and make a note",
      "Expose P3. Do not backfill.",
      "FLUSH P3 AND TAKE A SAMPLE",
    )
  ) == ""
}

test "a condition isn't work unless it has \"it\" or \"them\" after its second word" {
  step = each(
    "Flush P3, if needed.",
    "When it is safe, flush P3.",
    "Finally when it is safe, flush P3.",
    "Once control agrees, open V10 to feed P9.",
    "Before using it, flush P3.",
  )
  expect (step, flags_of(step)) == (step, [])
}

test "a comma doesn't hide work that begins with a condition" {
  (step, flag) = each(
    ("Expose P3, if cracked take it out.", p3_is_live),
    ("Expose P3, once exposed grind it through.", p3_is_live),
    ("Expose P3. When ready grind it through, then call control.", p3_is_live),
    ("Locate V10. When ready wind it back, then call control.", name_the_valve),
  )
  expect (step, flags_of(step)) == (step, ["1: {flag}"])
}

test "a harmless condition or remark may be taken for work" {
  step = each(
    "Flush P3 (if needed) until it runs clear.",
    "Once control approves it, flush P3.",
    "Flush P3 (High Street).",
  )
  expect (step, flags_of(step), left_open_of(step)) == (step, ["1: {p3_is_live}"], ["P3"])
}

// README.md gives this as a limit.
test "work after a condition only gets a note, if it has no \"it\" or \"them\"" {
  step = "Expose P3, if cracked take the collar off."
  expect flags_of(step) == [] and notes_of(step) == ["- LIVE, do not open up: P3"]
}
