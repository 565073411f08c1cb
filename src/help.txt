Writing steps
  Each line is a step, and is numbered for you. "# " starts a heading.

  Shut V1 and V2.     Shut, close, open and reopen operate the valves that
  Open V3 slowly.     are listed straight after them. Nothing else does.
  Cut P3.             Cut, drill, open up, or any verb that the editor
                      doesn't know, opens up the pipe. Flagged while live.
  Flush P3.           Flush, isolate, locate, expose and warn don't.
  Check V1 is shut.   Operates nothing, and is flagged unless it's true.

  A step is also flagged if it's in doubt, as "Shut V1 if needed" is, or
  if it has a name that isn't listed. Those valves don't count as operated.

Keys
  Tab       complete a name (↑ and ↓ choose, Esc closes the list)
  F2        show all the lists in full
  Ctrl-N    go to the next flagged step
  Ctrl-R    draft the reopening steps, at the end
  Ctrl-P    show the checklist, and save it for printing
  Ctrl-S    save
  Ctrl-Q    quit
  Ctrl-Z    undo (Alt-Z redoes)
  Ctrl-K    cut to the end of the line (Ctrl-Y puts it back)
  Arrows, Home, End, PgUp, PgDn, Ctrl-Home and Ctrl-End move the caret.
