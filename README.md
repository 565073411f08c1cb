# Valve Procedure Editor
A full-screen terminal editor for the instructions that shut down a water main. As you move through the steps, it shows which valves are shut, which pipes are still connected to a source, and which streets have lost supply. It flags a step that opens up a live pipe or lets water into an open one, drafts the reopening steps, and prints a checklist.

    stet build
    tmp/main example/network.csv example/mill-lane.txt
    tmp/main example/network.csv example/mill-lane.txt --print

F1 lists the keys. Tab completes a name, Ctrl-R drafts the reopening, Ctrl-S saves and Ctrl-Q quits. Ctrl-P shows the checklist and saves it as checklist.txt, or as `--checklist FILE`. `--print` writes it to standard output, for a printer, and exits with 1 if a step is flagged.

## The network
It's a CSV file with these columns. Pipes and valves run between junctions, which you name as you like. For a valve, `street` says where to find it.

    kind,name,from,to,normal,street
    source,Hilltop Reservoir,J1,,,
    valve,V1,J1,J2,open,Outside the bank
    pipe,P1,J2,J3,,High Street

The name of a pipe or a valve is one word that starts with a letter and has a digit, such as `V12` or `SV-104a`. Case doesn't matter.

A list is refused if a normally open valve has an end that no other pipe, valve or source meets, since that's what a misspelled junction looks like. A normally shut valve may lead nowhere, as a washout does. **Other misspelled junctions can still hide a route, and make a live pipe look dry:** one between two pipes, at a shut valve or where three things meet, or one that spells another junction's name. Check the list against the drawings.

## The steps
They're a text file with a step on each line, which the editor numbers. A line that starts with `# ` is a heading.

| Step | How it's read |
|-|-|
| Shut V2 and V3. | *Shut*, *close*, *open* and *reopen* operate the valves that are listed straight after them, if the command is plain. |
| Cut P3. | *Cut*, *drill*, *open up*, or any verb that the editor doesn't know, opens up the pipe. |
| Flush P3. | *Flush*, *test*, *pressure test*, *isolate*, *locate*, *warn* and a few others don't, unless another verb leads to the pipe. |
| Cut P5 and inspect it, then do P3. | Once a step has operated a valve or opened up a pipe, a name with only *then* or *do* for its verb doesn't borrow a harmless one. A pipe is opened up, and a valve is flagged. |
| Cut the High Street main. | It doesn't name its pipe, so it's flagged, even if another instruction in the step names one. |
| Reopen them to flush P3. | It doesn't name its valve, so it's flagged, even though it mentions a pipe. |
| Check that V2 is shut. | It operates nothing, and is flagged if it's false. So is a true one with both positions, as in "Check V3 is open and V10 is shut". |
| Check V2 isn't shut. | A check of a valve that's negated, by *not*, *no longer*, *cannot* or a word that ends in *n't*, is flagged, true or false. So is one that says that it's shut in part, as "Leave V2 half shut" does. |
| Confirm P3 is isolated. | *Check*, *confirm*, *ensure*, *verify* or *make sure*, with pipes that are *isolated* or *dry*, opens nothing up. Each pipe that's live is flagged, as if it were cut. |
| Close up P3. | It closes the pipe up, if the command is plain. It's flagged if it isn't, or if the pipe isn't open. |
| At 09:00, shut V2. | A [time](#times) says when. The step is read as it would be without it. |
| Close the V2 cover. | It isn't plain, so it's flagged, and V2 doesn't count as operated. The same goes for a name that isn't listed. |

src/vocabulary.stet has all the words that matter. The editor can't check a step that names nothing, such as "Remove the bolts", and it doesn't understand work that's only described after a harmless verb, as in "Flush P3 by cracking the flange" or "Leave V3 on". Nor does it notice a second main in "Go to High Street and cut the main, then flush P5" or "Cut the High Street main before flushing P5". None of these is flagged. **Write each piece of work as a step of its own, with its pipe's name.**

A part that begins with "if", "when", "once" or "after", and has "it" or "them" later than its second word, is checked as it would be in a sentence of its own. So "Expose P3, if cracked take it out" opens up P3, and "When it is safe, flush P3" doesn't. **That rule has a limit, since a condition can't always be told from work.** "Expose P3, if cracked take the collar off" isn't flagged, and the harmless "Once control approves it, flush P3" is.

Since it may not understand a step, the checklist states the facts about what the step names, in notes below it. A note isn't a flag, and doesn't change the exit code.

| Note | What it lists |
|-|-|
| `- LIVE, do not open up: P3` | Each pipe that's connected to a source where the step names it, unless the step counts as opening it up |
| `- Stays shut: V3` | Each shut valve that the step names and never operates |
| `- Stays open: V2` | Each open valve that the step names and never operates |
| `- P5 isolated by: V3, V4, V10` | For each dry pipe that the step opens up, the shut valves around it that water could reach, whether or not a step names them |

## Open pipes
A pipe is open from where a step counts as opening it up, flagged or not, until it's closed up. Opening a valve is flagged if that lets water into an open pipe. The screen lists the pipes that are open after the caret's line, and those left open at the end. The checklist warns of those too, though that isn't a flag, and Ctrl-R begins its draft by closing them up.

**"Close up P5", or "Close up P4 and P5", is the only wording that closes a pipe up.** "Seal P5" and "Close P5" leave it open. It has to be a plain command, by the rules for shutting a valve. Otherwise it closes nothing, and is flagged unless it's forbidden, as in "Do not close up P5".

Work, or a verb that the editor doesn't know, still opens up the pipes in the same step. So "Close up P5 and tidy the site", "Check P5 is dry before cutting" and "Confirm P5 is isolated and dry" all leave P5 open. **Write a closing up or a check as a step of its own.**

## Plain commands
**A valve is operated only by a plain command, and anything else is flagged.** A command is plain if both of these hold.
- Each earlier part of its sentence starts with a verb that the editor knows, as in "Warn residents, then shut V3". Words such as "first" may come before that verb.
- After the valves' names, there's nothing but the following, until the sentence ends or its next instruction begins (after "and" or "then", or after a comma with a known verb):
  - the words *slowly, fully, carefully, gently, clockwise, anticlockwise, first, next, now, finally, also, please, do, make, both, up, off, down, valve* and *valves*;
  - a [time](#times), as in "at 09:00";
  - "in", "at" or "on" with a pipe's name, a street or that valve's place, as the network gives them;
  - a purpose, which is "to" and a verb that the editor knows, as in "to isolate P5" or "to feed School Street from the east".

An opening may also be partial, as in "a quarter turn", and its sentence may begin with a part that starts with "When", "Once" or "After".

If a command isn't plain, none of its valves is operated, and the flag quotes the first word that's in the way. Put a remark in a sentence of its own: write "Shut V1. Expect 12 turns." for "Shut V1 (12 turns)".

**The rule has a limit.** Words inside a purpose, or in another sentence or instruction, aren't understood, beyond doubtful words such as "if", "or" and "not". So "Shut V4 to isolate P5 in an emergency" and "Shut V4. Only in an emergency." both count as shutting V4.

## Times
A time is "at", in any case, and then hours and minutes on the 24-hour clock, from 00:00 to 23:59. The hour has one or two digits, and the minutes have two. It may stand in three places.

| Where | Example |
|-|-|
| At the start of a sentence, with or without a comma | At 09:00, shut V3. |
| Straight after "then" | Warn residents, then at 9:05 shut V3. |
| After the names, wherever "slowly" may | Open V3 and V4 slowly at 12:15. |

There the step is read as it would be without the time, so "Shut V3 at 09:00 tomorrow" still isn't plain. The screen and the checklist show each time as you typed it. The steps that Ctrl-R drafts have none.

Nothing else is a time, so "Shut V3 at 9am", "at 9.30", "at 0900", "at 24:00", "by 09:00" and "until 09:00" are all flagged.

**A time that's earlier than the one just before it is flagged,** within a step too. Equal times are fine. For this alone, a time counts wherever it stands in a step. Steps are still followed in the order that they're written, and a flagged step's commands still count.

If a job runs past midnight, a heading that begins "Next day", in any case, starts the comparing afresh. Other headings, and times in headings, have no effect.

    At 23:00, shut V3 and V4.
    # Next day
    At 00:30, cut P5.

## What's proved
These hold for any network and any text, unless the program crashes. Nothing proves that it can't.

**They're about the steps as the editor reads them, which may not be as the crew does.** The editor doesn't see that "Replace O3" is a slip for P3, and it counts "Tomorrow at 9 a.m., shut V4" as shutting V4 now. So a procedure with no flag can still be unsafe: read the checklist before you issue it. REVIEWS.md lists the misreadings that have been found.

A list is only accepted if it has a source, a pipe or a valve meets each source, and another pipe, valve or source meets each end of every normally open valve.

**From the text to its actions**
- Every line is read, in order, and only one that starts with `# ` is a heading. The procedure has all of each step's actions, in the order that they're written.
- A step with no colon is read as it's typed. Any other has its times blanked out first, and the rules below are about the text that's left. Blanking removes no ASCII letter or digit, except in "at" with a time from 00:00 to 23:59. It's only tested that it doesn't split a name at its dash, or end a sentence early.
- A step's words are that text, in order. No ASCII letter is dropped, and nor is a digit, except in front of the step, where its number goes. An ASCII word is never cut in two, so V1-4 isn't taken for V1.
- A word that's a listed name is always recognized, and a valve is operated only if its listed name is a word of that step. A word that's taken for an unknown name is flagged.
- A valve is operated only by a plain command, in a step with no word such as "if", "or" or "not". If a clause starts with a verb such as *shut*, each valve that's named in the list after it is either operated or flagged. The bare commands "Shut V1." and "Open V1 slowly." always count, for any name in ASCII.
- Any other valve that's named after such a verb in its clause is flagged, or is read as a check of its position. The exceptions are a landmark, as in "near V4", and a verb that's forbidden or only describes, as in "not shut", "or shut", "the shut" and "is shut".
- A pipe is closed up only by a plain command that starts with "close up", in a step with no word such as "if", "or" or "not". The bare command "Close up P5." always counts, for any name in ASCII.
- A pipe that's named counts as opened up, unless its clause starts with a harmless verb such as *flush*, with *shut*, *close* or "do not open", or with *open* for something else. Even then it counts if the clause has a word such as *cut* or *remove*, other than in a phrase such as "about the repair".
- Once a step has operated a valve or opened up a pipe, each pipe in a list straight after "then" or "do" counts as opened up, and each valve there is flagged, unless the list goes on from a command's own.

**From the actions to what's shown**
- A pipe that's opened up, or checked to be dry, is flagged exactly when some route of pipes and open valves joins it to a source at that point.
- Opening a valve is flagged for exactly those open pipes that it connects to a source, and that weren't connected just before. In a procedure with no flag, no pipe that counts as open is ever connected to a source, even within a step.
- In a procedure with no flag, no time is earlier than one written before it, unless a "Next day" heading stands between them. That covers each time that has ordinary spaces in it and ASCII beside it, unless a mark and a digit come straight after it. Finding the others is only tested.
- The pipes that are found to be open, at the caret's line and at the end, are exactly those that have been opened up and not closed up since.
- A list of isolating valves is found for just those pipes that are dry where a step first opens them up. Its valves are shut there, and **while they stay shut, no other valve can let water into that pipe.**
- The valves that are found to be left out at the end are exactly those out of their normal positions.
- The positions, connected pipes and streets without supply that are worked out for the caret's line follow from the steps down to that line, and are never out of date.
- After Ctrl-R, the text that was there is unchanged, no pipe is left open and no valve is left out, provided that the names of those pipes and valves are all in ASCII.
- The checklist has the words of every step, with its times as they were typed, and of every flag. It names every valve that's left out. Every street that loses supply at any point, even within one step, has a line under its full name, so Mill Lane East can't stand for Mill Lane. If there's a flag, it says "DO NOT ISSUE", and `--print` doesn't exit with 0.
- However a step is worded, a pipe that's live where the step names it is in a LIVE note on the checklist, unless it counts as opened up somewhere in that step. If it's dry where it's opened up, it gets neither a LIVE note nor a flag.
- The pipes and valves that are found for a step's LIVE, "Stays shut" and "Stays open" notes are exactly those that the table above describes.
- The editor quits by itself only if the text is saved, or if Ctrl-D answers the question about discarding it.

**Where the proofs stop.** src/rules/plain.stet and src/rules/sentence.stet state the rules for reading a step. They rely on the editor's own vocabulary, and on how it recognizes a verb, a name, an opening's amount, a street, a place, and the end of a sentence or a part. Those are only tested. The stated rule is also a little looser than the code: it lets the full stop in "St. John's Road" start a sentence, for instance.

Four things are checked at run time, and would stop the program or the key before they gave a wrong answer: that a word isn't empty, that blanking a time leaves whole characters, that a flag is on a step, and that an outage is recorded under its own street.

## What's only tested
- The rest of reading the CSV file, including which mistake is reported.
- Spotting an unknown name, such as V99.
- That a time is blanked in each of its places and nowhere else, which marks go with it, and that blanking it has the same effect as deleting it. So "a command that isn't plain without its time isn't plain with it" is partly proved and partly tested.
- That just the times that go backward are flagged, and that "Next day" removes such a flag.
- That the other plain commands count, which word a flag quotes, and the flags for a step that doesn't name its valve or pipe, including the one for a street's main, and that mentioning a pipe doesn't remove "Name the valve".
- Work that's found in other ways, as in "Locate P3 and cut it", "Expose P3, if cracked take it out" or "Flush P3 (grind the collar off)", a name that a second verb acts on, as in "Check the flow by cracking V3", and that a check of a valve is flagged if it's false, negated or says "shut" only in part.
- Which words make a check of pipes or a testing verb, that a "close up" that doesn't count is flagged, and the flag for a pipe that isn't open.
- The order of the open pipes and of their flags, and the step at which each became open.
- That an "isolated by" note has no valve that it doesn't need, and the order of its valves.
- Splitting text that isn't ASCII into words, and reading back a draft for such a name.
- The order of the reopening steps, and that they add no flag.
- The wording of flags, the route that one names, and the mark "(part)".
- On the checklist: that the steps are in order, that a repeated step or flag is printed each time, that each flag and note is below its own step, printing the two notes on valves, the "isolated by" notes and the warning about open pipes, the order of the notes and of their names, that no name is repeated, the steps at which a street goes off and comes back, that no other street is listed, and wrapping the paragraphs to the page.
- Drawing the screen, with its times and its lists, completion, reading and writing the files, and keeping unsaved steps after a signal.

One test builds commands from pieces that the rule allows or doesn't, and others hide a dangerous instruction among harmless words, or read random words with a time and without it. Two compare the lists, the flags, the checklist with its notes, and the draft with a plain model, on generated networks of up to 59 junctions, with up to four instructions on a line. Another cuts the power during a save, and a script runs the built program on 100,000 pipes.
