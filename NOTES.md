# Notes

## Open questions
None.

## What must always hold
These are about the steps as the editor reads them. README.md says where it misreads them.

1. A step that opens up a pipe is flagged while any open route connects that pipe to a source.
2. A valve name that isn't recognized never counts as operated.
3. Every valve that's left out of its normal position at the end is listed.
4. The screen shows the valves and the supply as they are after the caret's line. No later step counts.
5. Every street that loses supply at any step has a line of its own on the checklist, and every flag is there too.
6. After Ctrl-R, no pipe is left open and no valve is left out.
7. What the planner has typed isn't lost unless she chooses to discard it, except in the ways that README.md lists.
8. A valve counts as operated, and a pipe as closed up, only by a plain command. A command with a listed name that doesn't count is flagged.
9. However a step is worded, a live pipe that it names is either checked as opened up or marked LIVE on the checklist.
10. In a procedure with no flag, no open pipe is ever connected to a source.
11. While the valves in an "isolated by" note stay shut, no other valve can let water into that pipe.
12. A command that isn't plain without its time isn't plain with it.
13. The screen and the checklist show each time as it was typed.
14. In a procedure with no flag, no time is earlier than one written before it, unless a "Next day" heading stands between them.
15. An opening that's flagged for not naming its valve is still flagged when a purpose or a place mentions a pipe.

## Other rules

### The list
- A list is also refused if it has no source, gives one name to two of its pipes and valves, has a pipe that nothing could feed or a source that no pipe or valve meets, or has a pipe or a valve with both ends at one junction. A source may share its name. Extra columns are ignored, though no two columns may have the same name.
- An open valve that leads nowhere is only reported if the list has no other mistake. The message has the first such valve's line, its name and the junction as its row spells it, which is `from` if both ends are loose.

### Sentences and names
- Every procedure starts with the valves in their normal positions. A number that's typed before a step, as in "3." or "3)", is ignored. A flag can't be dismissed.
- A sentence ends at a full stop, ";" or "!", but not at the full stop in "Mill St., then" or "Mill St. tomorrow". Its parts end at a comma, "and", "&" or "then", unless that's between two names or in a valve's place.
- The words after a colon, a dash or a bracket are also checked as an instruction, unless they start with a name or a number. So are those from a name that starts one, as in "Don't shut V3, V4 must be closed". That never operates a valve.
- A word is flagged as an unknown name if it starts as a listed name does (V99 or V 3), or has a name's shape after a word such as "shut", "cut" or "valve". An item with no name is flagged too, as in "Open V1 and 2" or "Open V2 and the Mill Lane sluice". The road A38 isn't.

### Valves
- "Half" or "partly" anywhere in a step stops a shutting, but not an opening, and so does a word such as "after" in a step that names a pipe. The exception is an amount straight after the valves that are opened, in a sentence with no "shut" or "close".
- A partial opening is given by a word such as "halfway" or "slightly", or in turns, and leaves the valve counted as open. A percentage is flagged. An opening that doesn't count lets no water through, so a later cut is only checked against it once it's reworded.
- Case doesn't matter in a street or a place, except in "Close", but its commas do. After a list of valves, the place may be that of any of them.
- "Do not open V10" only covers a later *shut* or *open* that follows "or" or "nor". So "Never open V10: shut boundary valve V4" is flagged, and so is "Do not fully open V10".
- A step is flagged "Name the valve" in each of these cases.
  - Its only valve is a landmark, after "near", "beside", "opposite" or "between", as in "Shut the valve near V4".
  - It opens something other than a named valve, a pipe, a piece of one ("a section of P5") or a part of the site such as a hydrant.
  - It names a valve and has an unknown verb with "it" or "them", unless an instruction since that valve's has a named pipe for its object, as in "Shut V4, expose P5 and grind it". Known work, as in "cut it", passes if the step names a pipe.

### Pipes
- A pipe is open from where a step counts as opening it up, flagged or not, until it's closed up. Open pipes are listed in the order that they became open, and opening one up again changes neither its step nor its place.
- An opening gets a flag for each open pipe that it makes live. The valve still counts as operated, and shutting it again doesn't remove the flag.
- In a list after "close up", valves are shut, a pipe that isn't open is flagged, and the others still count. A "close up" that's in doubt is flagged and closes nothing, as in "Close up the P5 valve" or "Close up P5 to drain P4". One that "not", "never" or "don't" forbids doesn't get that flag.
- A harmless verb doesn't cover a name that another verb leads to, and a word that the editor doesn't know is taken for a verb there. So "Check the flow by cracking V3" is flagged, and "Leave V10 shut while you grind through P3" opens up P3. A word such as "at", "of" or "until" may lead to a name, and "test" only describes one in "the test main P3".
- An instruction with an unknown verb or with work in it, and no pipe of its own, opens up every pipe in its step, as in "Expose P3 and cut it back to P5". "Take a sample" doesn't. Nor does a condition that's set off, unless it begins with "if", "when", "once" or "after" and has "it" or "them" later than its second word. A condition runs on past a bracket, so "Flush P3 (if needed) until it runs clear" opens up P3.
- An instruction that names a listed street and no pipe, and would be flagged "Name the pipe" as a step of its own, is flagged so even if its step names a pipe in that street. "High Street's main" and "In High Street, cut the main" both name the street. The words before a colon, a dash, a bracket or "and P5" are an instruction too.

### Checks
- A check of pipes counts wherever it stands, as in "Shut V4 to ensure P5 is dry". It may have "that" and words such as "fully", and go on with "and P4 is dry". A live pipe in it keeps its LIVE note. With work in it, as in "Check P5 is dry before cutting", it opens the pipe up.
- A word such as "isn't", "cannot", "no longer", "half" or "mostly" gets a check of a valve flagged, as "50% shut" does, except in an ending such as "so that the zones can't mix" or a length of time such as "half an hour". "Check V10 isn't leaking" is flagged too, though it has no position. "Half open" passes if the valve is open.

### Times
- A time's hour has one or two digits, its minutes have two, and only spaces part it from "at". "At 09:00:30" and "at 09:00-09:30" aren't times. It's compared wherever it stands in a step, even in a valve's listed place, but not in a heading. Equal times pass, and case doesn't matter in "at" or "Next day". Its flag comes before the step's others, and the step's commands still count.
- A time that begins a sentence or follows "then" takes the comma, colon or dash after it along, and its first letter decides whether "Mill St." has ended a sentence. After the names, it only takes a comma along if it ends its part. It may stand within a list ("Shut V3 and at 09:10 V4"), and may split a place or an amount only where the first words would be one by themselves. Elsewhere it's ordinary words, so "Shut at 09:00 V3", "Then, at 09:00, shut V3" and "Shut V3, at 09:10 shut V4" are flagged.

### The draft, the checklist and the files
- The draft is added at the end, wherever the caret is. It closes up each open pipe first, has no times, and adds no flag.
- A street has lost supply if one of its pipes that normally has water has none. It's marked "(part)" if another still has water. A pipe with no street is listed as "Along P7".
- A step's notes, flagged or not, are in this order: places, supply, LIVE, "Stays shut", "Stays open" and "isolated by". The LIVE and "Stays" notes give each name once, spelled as listed, in the order that the step first names them. A pipe is judged after the valves that are operated before its name.
- "Isolated by" notes are in the order that the step opens its pipes up, and each is judged where it first does so. The note lists, in the list's order, each shut valve on the edge of the dry stretch that water could reach, if every valve were open, without passing through that stretch.
- A checklist warns of flags, then of valves that are left out, and then of pipes that are left open. It only replaces a file that's empty or begins with its title.
- Quitting asks about unsaved changes, and saving asks before it overwrites a file that was changed elsewhere. After a hangup or SIGTERM, unsaved steps go to unsaved-steps-N.txt in the working folder.
- The exit code is 2 if a file or the terminal can't be used.
