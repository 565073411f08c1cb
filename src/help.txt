Writing steps
  Each line is a step, and is numbered for you. "# " starts a heading.

  Shut V1 and V2.     Shut, close, open and reopen operate the valves that
  Open V3 slowly.     are listed straight after them, in a plain command.
  Cut P3.             Cut, drill, open up, or any verb that the editor
                      doesn't know, opens up the pipe. Flagged while live.
  Flush P3.           Flush, test, pressure test, locate and warn don't.
  Check V1 is shut.   Operates nothing, and is flagged unless it's true.
  Check P3 is dry.    So is this, or "is isolated". It opens nothing up.
  Close up P3.        No other wording closes a pipe up. Until then it's
                      open, and letting water into it is flagged.

  A step is also flagged if it's in doubt, as "Shut V1 if needed" is, or
  if it has a name that isn't listed. Those valves don't count as operated.

Plain commands
  Only a plain command operates a valve. Any other is flagged, and none of
  its valves counts. Put a remark in a sentence of its own.
  "Close up" has to be plain too, and is best as a step of its own.

  Each earlier part of the sentence starts with a verb that the editor
  knows, perhaps after "first": Warn residents, then shut V3.

  After the valves, only these may come before the sentence ends, or before
  "and", "then", or a comma with a known verb:
    a word such as slowly or fully, or a time: at 09:00
    in, at or on, with a pipe, a street or the valve's place, as listed
    a purpose, which is "to" and a known verb: to isolate P5

  An opening may also be partial (a quarter turn), and its sentence may
  begin with a part that starts with When, Once or After.

Times
  At 09:00, shut V3.  A time is "at" and the 24-hour clock, 00:00 to 23:59.
  Shut V3 at 9:05.    It may begin a sentence, come straight after "then",
                      or follow the names, wherever "slowly" may.
  # Next day          A time that's earlier than the one before it is
                      flagged, unless this heading stands between them.

  "At 9am", "at 9.30" and "by 09:00" aren't times. Steps are followed in
  the order that they're written, whatever their times say.

Keys
  Tab       complete a name (↑ and ↓ choose, Esc closes the list)
  F2        show all the lists in full
  Ctrl-N    go to the next flagged step
  Ctrl-R    draft the closing up and the reopening, at the end
  Ctrl-P    show the checklist, and save it for printing
  Ctrl-S    save
  Ctrl-Q    quit
  Ctrl-Z    undo (Alt-Z redoes)
  Ctrl-K    cut to the end of the line (Ctrl-Y puts it back)
  Arrows, Home, End, PgUp, PgDn, Ctrl-Home and Ctrl-End move the caret.
