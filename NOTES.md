# Notes

## Open questions
None.

## What must always hold
1. A step that opens up a pipe is flagged while any open route connects that pipe to a source.
2. A valve name that isn't recognized never counts as operated.
3. Every valve that's left out of its normal position at the end is listed.
4. The screen shows the valves and the supply as they are after the caret's line. No later step counts.
5. Every street that loses supply at any step has a line of its own on the checklist, and every flag is there too.
6. After Ctrl-R, no pipe is left open and no valve is left out.
7. What the planner has typed isn't lost, unless she chooses to discard it.
8. A valve counts as operated, and a pipe as closed up, only by a plain command, and a command that doesn't count is always flagged.
9. However a step is worded, a live pipe that it names is either checked as opened up or marked LIVE on the checklist.
10. In a procedure with no flag, no open pipe is ever connected to a source.
11. While the valves in an "isolated by" note stay shut, no other valve can let water into that pipe.
12. A command that isn't plain without its time isn't plain with it.
13. The screen and the checklist show each time as it was typed.
14. In a procedure with no flag, no time is earlier than one written before it, unless a "Next day" heading stands between them.
15. An opening that's flagged for not naming its valve is still flagged when a purpose or a place mentions a pipe.

## Other rules
- Water runs either way through every pipe and open valve. Pressure, one-way valves and water that's left in a pipe aren't modeled.
- A list is refused if it has no source, gives two pipes or valves one name, has a pipe that nothing could feed or a source that no pipe or valve meets, or has a pipe or a valve with both ends at one junction. A source may share its name. Extra columns are ignored, though no two may have the same name.
- An open valve that leads nowhere is only reported if the list has no other mistake. The message has the first such valve's line, its name and the junction as its row spells it, which is `from` if both ends are loose.
- Every procedure starts with the valves in their normal positions. Within a step, things happen in the order that they're written.
- A street has lost supply if one of its pipes that normally has water has none. It's marked "(part)" if another still has water. A pipe with no street is listed as "Along P7".
- A pipe is open from where a step counts as opening it up, flagged or not, until it's closed up. Opening it up again meanwhile changes neither its step nor its place in the lists, which are in the order that the pipes became open.
- An opening that connects an open pipe to a source, when it wasn't connected just before, gets a flag for each such pipe. The valve still counts as operated, and shutting it again doesn't remove the flag.
- Only "close up" with a list of pipes closes them up, by the rules for shutting a valve. Valves in that list are shut. A pipe in it that isn't open is flagged, and the others still count. A pipe that's live there gets a LIVE note.
- Any other "close up" before a pipe's name is flagged and closes nothing, unless "not", "never" or "don't" forbids it. That includes "Close up the P5 valve", and one whose instruction has work in it, as "Close up P5 to drain P4" does.
- "Test", "pressure test" and "pressure-test" are verbs like "flush". Where they may only describe a name, as in "the test main P3", it's the verb before them that counts.
- "Check", "confirm", "ensure", "verify" or "make sure", perhaps with "that", then pipes, then "is" or "are" and "isolated" or "dry", is a check wherever it stands, as in "Shut V4 to ensure P5 is dry". It may have words such as "fully", and go on with "and P4 is dry". Each of its pipes that's live gets a cut's flag and keeps its LIVE note. The check itself opens nothing up.
- A word such as "isn't" or "half" gets a check of a valve flagged from anywhere in its part, except in an ending such as "so that the zones can't mix", or a length of time such as "half an hour". "Half-shut", "mostly shut" and "50% shut" are flagged too, and so is a negated check with no position, such as "Check V10 isn't leaking".
- A step is read as it would be without its times, so the flag for "Shut V3 at 09:00 tomorrow" quotes "tomorrow". A comma, a colon or a dash goes with a time that begins a sentence or follows "then". After the names, a comma only goes with a time that ends its part, and other marks have the effect that they have around "slowly".
- Only spaces may part "at" from the hour, and nothing may part the colon from the digits. "At 09:00:30" and "at 09:00-09:30" aren't times.
- A time is compared even where a mark joins it to a word, as in "At 09:00—cut P5", or it's part of a valve's listed place. A step's flags for its times come before its others.
- A time may stand within a list, as in "Shut V3 at 09:00 and at 09:10 V4", and after the names of any instruction, as in "Flush P5, at 13:00". Anywhere but in its places it's still compared, but is read as ordinary words, so these are flagged: "Shut at 09:00 V3", "First, at 09:00, shut V3", "Then, at 09:00, shut V3", "Warn residents and at 09:00 shut V3" and "Shut V3, at 09:10 shut V4".
- A time may also split a place or an amount whose first words would be one by themselves, as in "Open V10 a quarter at 09:00 turn". It can't split any other, so "Shut V3 in High at 09:00 Street" is flagged.
- A time's first letter decides whether the full stop before it ends a sentence, as any word's does. "Mill St. At 09:00" starts a new one, and "Mill St. at 09:00" doesn't.
- A doubtful sentence takes the safer reading: a valve isn't operated and the step is flagged, and a pipe counts as opened up. That goes for an opening too. A flag can't be dismissed.
- Even a plain command can be in doubt. A word such as "if", "or" or "not" anywhere in a step keeps all of its valves from being operated. "Half" or "partly" stops a shutting, but not an opening, and so does a word such as "after" in a step that names a pipe. The exception is an amount straight after the valves that are opened, in a sentence with no "shut" or "close".
- A remark that takes a command back, or reorders it, is the limit of plain commands. "Shut V4. Only in an emergency." and "Shut V4 and stop at 3 turns" count as shutting V4, and "Cut P3. Open V2 first." is followed in the order that it's written.
- A listed street's words keep their meanings, so "Shut V1 in May Road" is flagged and doesn't count. So it is with Half Moon Lane, Saw Mill Lane and "weir close".
- A cut isn't flagged for a route through a valve whose opening didn't count. The opening is flagged, and the cut is checked against it once it's reworded.
- A step that names nothing, such as "Restore supply" or "Remove the split length", operates no valve and opens up no pipe, and an unknown verb doesn't get it flagged.
- A sentence ends at a full stop, ";" or "!", but not at the full stop in "Mill St., then" or "Mill St. tomorrow". Its parts end at a comma, "and", "&" or "then", unless that's between two names or in a valve's place.
- A colon, a dash or a bracket doesn't end a part, but the words after it are also checked as an instruction, unless they start with a name or a number. That can only add a flag, as it does to "Flush P3 (grind the collar off)" and "Flush P3: shut it". A remark there gets the safer reading, so "Flush P3 (High Street)" is flagged too while P3 is live. A flag can also come from a name that starts an instruction of its own, as in "Don't shut V3, V4 must be closed".
- A harmless verb doesn't cover a name that another verb leads to. In "Check the flow by cracking V3" the valve is flagged, and in "Leave V10 shut while you grind through P3" the pipe counts as opened up. A word such as "at", "of" or "until" may lead to a name, and any word that the editor doesn't know is taken for a verb.
- Once a step has operated a valve or opened up a pipe, a name with only "then" or "do" for its verb doesn't belong to an earlier purpose, place, landmark, check or prohibition either. So "Shut V3 to isolate P4, then P5" opens up P5. A command's own list still goes on, as in "Shut V3, then V4".
- Other unknown words after a harmless verb aren't flagged, as in "Flush P3 by cracking the flange" and "Leave V3 on". The checklist's notes state the facts instead.
- An instruction with an unknown verb or with work in it, and no pipe of its own, opens up every pipe in its step, as in "Expose P3 and cut it back to P5". "Take a sample" doesn't, and nor does "if needed" when a comma sets it off.
- The rule for a condition with "it" or "them" also holds after a colon, a dash or a bracket, up to the end of the part. So "Flush P3 (if needed) until it runs clear" opens up P3. Words such as "finally" before the condition aren't counted.
- An instruction that names a listed street, and would be flagged "Name the pipe" as a step of its own, is flagged so whatever else its step names. That holds even if the street is that of the step's pipe. A street also counts as named in "High Street's main", and where a comma sets it off, as in "In High Street, cut the main". The words before a colon, a dash or a bracket are an instruction too, and so are those before "and P5".
- "Do not open V10" only covers a later *shut* or *open* that follows "or" or "nor". So "Never open V10: shut boundary valve V4" is flagged.
- Case doesn't matter in a street or a place, except in "Close", but its commas do. After a list of valves, the place may be that of any of them.
- A partial opening is given by a word such as "halfway" or "slightly", or in turns, and leaves the valve counted as open. A percentage is flagged.
- A valve after "near", "beside", "opposite" or "between" is a landmark, so "Shut the valve near V4" names no valve and is flagged.
- An opening with no valve's name only passes if what it opens is a pipe, a piece of one such as "a section of P5", or a part of the site such as a hydrant. "Open the P5 sluice" and "Open up the joint on P5" are flagged "Name the valve".
- In a step that names a valve, an unknown verb with "it" or "them" is flagged "Name the valve", unless an instruction since that valve's has a named pipe for its object. So "Shut V4, expose P5 and grind it" is work on P5, and "Shut V4 to isolate P5, then grind it" is flagged. Known work, as in "cut it", passes in both.
- A word is flagged as an unknown name if it starts as a listed name does (V99 or V 3), or has a name's shape after a word such as "shut" or "cut". The road A38 isn't, and nor is O3 in "Replace O3". An item with no name is flagged too, as in "Open V2 and the Mill Lane sluice".
- A number that's typed before a step, as in "3." or "3)", is ignored, and the checklist has the editor's own number. A heading is printed, but never checked.
- The reopening is added at the end, wherever the caret is. It closes up each open pipe, even if no valve is left out, and then undoes the latest move first. It adds no flag.
- Below a step's notes on places and supply, the checklist has "LIVE, do not open up", "Stays shut" and "Stays open", in that order. The first lists each pipe that's connected to a source at any place where the step names it, after the valves that are operated before that place, unless the step counts as opening that pipe up anywhere. The others list each valve that the step names and never operates.
- Each of those notes gives its names once, spelled as listed, in the order that the step first names them, even if a pipe was dry there. An empty note is left out. A flagged step gets them too, and a heading doesn't. They aren't flags, and don't change the exit code.
- Last comes an "isolated by" note for each pipe that the step opens up, in that order. It's judged where the step first opens that pipe up, and left out if the pipe is live there. The pipe's stretch is all that's joined to it by pipes and open valves. The note lists, in the network's order, each shut valve on the stretch's edge that water could reach from a source, if every valve were open, without passing through the stretch.
- A checklist with flags is still printed, under "DO NOT ISSUE". Valves that are left out get a warning there, and then pipes that are left open, but neither is a flag. A checklist never replaces a file that isn't one.
- Quitting asks about unsaved changes, and saving asks before it overwrites a file that was changed elsewhere. After a hangup or SIGTERM, unsaved steps go to unsaved-steps-N.txt in the working folder. A kill or a power cut loses them.
- The exit code is 2 if a file or the terminal can't be used.
