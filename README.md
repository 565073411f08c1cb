# Valve Procedure Editor
This is a full-screen terminal editor for a planner who writes the steps that shut down a water main. As you move through the steps, it shows which valves are shut, which pipes are live (still connected to a source), and which streets have lost supply. It flags a step that opens up a live pipe or lets water into an open one, drafts the reopening, and prints a checklist for the crew.

It understands only a little English, so **a procedure with no flag can still be unsafe.** Read [its limits](#what-the-editor-misreads-or-doesnt-check), and read each checklist before you issue it.

## From the example to a checklist
Build the editor, and open a copy of the example, which repairs a burst main in Mill Lane.

    stet build
    cp example/mill-lane.txt tmp/job.txt
    tmp/main example/network.csv tmp/job.txt

1. Press ↓ to go through the steps. The lists on the right show how things stand after the caret's line. Those at the bottom show that the job ends with four valves out of their normal positions, and with P5 open.
2. To see a flag, delete " and V4" from step 4. Step 6 now says "P5 is still live, fed through V4, V5, V1 from Hilltop Reservoir." Put the words back.
3. Press Ctrl-R to draft the reopening, which closes up P5 and puts each valve back.
4. Press Ctrl-S to save and Ctrl-Q to quit. Then print the checklist.

```
$ tmp/main example/network.csv tmp/job.txt --print
WATER MAIN SHUTDOWN CHECKLIST
Procedure: tmp/job.txt

AFFECTED STREETS
  [ ] Mill Lane: off at step 4, back at step 8
  [ ] Weir Close: off at step 4, back at step 8

STEPS

  Burst main in Mill Lane
  [ ]  1. Warn residents of Mill Lane and Weir Close.
  [ ]  2. Open V10 slowly to feed School Street from the east.
          - V10: Orchard Way, zone boundary
  [ ]  3. Shut V6.
          - V6: Mill Lane at School Street
  [ ]  4. Shut V3 and V4.
          - V3: High Street at Mill Lane
          - V4: Mill Lane at Church Road
          - Without supply: Mill Lane, Weir Close
  [ ]  5. Check that V3, V4 and V6 are shut.
          - Stays shut: V3, V4, V6
  [ ]  6. Cut P5 and fit a new section.
          - P5 isolated by: V3, V4, V6

  Reopening
  [ ]  7. Close up P5.
  [ ]  8. Open V4 slowly.
          - V4: Mill Lane at Church Road
          - Supply back: Mill Lane, Weir Close
  [ ]  9. Open V3 slowly.
          - V3: High Street at Mill Lane
  [ ] 10. Open V6 slowly.
          - V6: Mill Lane at School Street
  [ ] 11. Shut V10.
          - V10: Orchard Way, zone boundary

VALVES LEFT OUT OF NORMAL POSITION
  None
```

If a step is flagged, the checklist says "DO NOT ISSUE" and `--print` exits with 1. A valve that's left out or a pipe that's left open gets a warning, which isn't a flag. Nor are the notes below a step, which state the facts in case the editor has misread it.

| Note | What it lists |
|-|-|
| `LIVE, do not open up: P3` | Each pipe that's live where the step names it, unless the step counts as opening it up |
| `Stays shut: V3` or `Stays open: V2` | Each valve that the step names and never operates |
| `P5 isolated by: V3, V4, V6` | For each dry pipe that the step opens up, the shut valves around it that water could reach, whether or not a step names them |

In the editor, Ctrl-P shows the checklist and saves it as checklist.txt, or as `--checklist FILE`. Tab completes a name, Ctrl-N goes to the next flag, and F1 lists all the keys.

## Writing the list
The list is a CSV file with these columns. Pipes and valves run between junctions, which you name as you like. A valve is normally `open` or `shut`, and its `street` says where to find it.

    kind,name,from,to,normal,street
    source,Hilltop Reservoir,J1,,,
    valve,V1,J1,J2,open,Outside the bank
    pipe,P1,J2,J3,,High Street

Each pipe and valve needs its own name, which is one word that starts with a letter and has a digit, such as `V12` or `SV-104a`. Case doesn't matter. A list is refused if a normally open valve has an end that nothing else meets, since that's what a misspelled junction looks like. A normally shut valve may lead nowhere, as a washout does.

## Writing the steps
Write a step on each line, and the editor numbers them. A line that starts with `# ` is a heading. src/vocabulary.stet lists the words that the editor knows.

| Step | How it's read |
|-|-|
| Shut V2 and V3. | *Shut*, *close*, *open* and *reopen* operate the valves that are listed straight after them, if the command is plain. |
| Cut P3. | *Cut*, *drill*, *open up*, or any verb that the editor doesn't know, opens up the pipe. That's flagged if it's live, and so is letting water in before it's closed up. |
| Close up P3. | This is the only wording that closes a pipe up. It's flagged if the command isn't plain, or if the pipe isn't open. |
| Flush P3. | *Flush*, *test*, *pressure test*, *isolate*, *locate*, *warn* and some other verbs are harmless, and don't open up the pipe. |
| Check that V2 is shut. | This operates nothing. It's flagged if it's false, if it's negated ("isn't shut") or if the valve is shut in part ("half shut"). |
| Confirm P3 is isolated. | *Check*, *confirm*, *ensure*, *verify* or *make sure*, with pipes that are *isolated* or *dry*, opens nothing up. Each one that's live is flagged. |
| Shut V99. Reopen them. Cut the High Street main. | Each of these is flagged, since it has no listed name. |

### Plain commands
A command that isn't plain does nothing, and its flag quotes the first word that's in the way. So put a remark in a sentence of its own, and write "Shut V1. Expect 12 turns." for "Shut V1 (12 turns)". A command is plain if both of these hold.
- Each earlier part of its sentence starts with a verb that the editor knows, as in "First warn residents, then shut V3".
- After the names, there's nothing but the following, until the sentence ends or its next instruction begins (after "and" or "then", or after a comma with a known verb):
  - the words *slowly, fully, carefully, gently, clockwise, anticlockwise, first, next, now, finally, also, please, do, make, both, up, off, down, valve* and *valves*;
  - a time, as in "at 09:00";
  - "in", "at" or "on" with a pipe's name, a street or that valve's place, as the list gives them;
  - a purpose, which is "to" and a verb that the editor knows, as in "to isolate P5".

An opening may also be partial, as in "a quarter turn", and its sentence may begin with "When", "Once" or "After". Even a plain command is flagged, and doesn't count, if its step has a doubtful word such as "if", "or" or "not".

### Times
A time is "at" with hours and minutes on the 24-hour clock, such as "at 9:05" or "at 23:59". It may begin a sentence, come straight after "then", or follow the names, wherever "slowly" may. There the step is read as it would be without it. Nothing else is a time, so "Shut V3 at 9am" and "Shut V3 by 09:00" aren't plain.

Steps are always followed in the order that they're written, and a time that's earlier than the one just before it is flagged. If a job runs past midnight, a heading that begins "Next day" starts the comparing afresh.

    At 23:00, shut V3 and V4.
    # Next day
    Cut P5 at 00:30.

## What the editor misreads or doesn't check
You avoid most of these if you **write each command, check or piece of work as a step of its own, with its valve's or pipe's name.**

### Dangers that get no flag
- **Work on a main that isn't named can be missed.** "Replace the burst section in High Street" isn't checked. Another pipe can be checked in its place, as in "Cut the High Street main before flushing P5", or when a street ends in "St.", as in "Expose P5. In High St., cut the main." Write "Cut P3."
- **Water that's let in by other words isn't followed.** "Restore supply", "Leave V3 on", "Recharge P5", "Undo step 1" and "Open the washout in Weir Close" operate nothing. Write "Open V3."
- **Work can hide after a harmless verb, in a purpose or after a condition.** "Flush P3 by cracking the flange" and "Expose P3, if cracked take the collar off" get a LIVE note at most. Start the step with the work, as in "Take the collar off P3."
- **A remark that takes a command back, puts it off or reorders it is ignored.** "Shut V4. Only in an emergency." and "Shut V4 to isolate P5 in an emergency" both count as shutting V4 now. So does "Tomorrow at 9 a.m., shut V4", since "a.m." or "etc." is taken to end a sentence. "Shut V3 and V4. Cut P5 first." is followed as it's written. Write only what's to be done, in order, and use the 24-hour clock.
- **A name with a mistyped letter can pass for an ordinary word.** That happens in "Replace O3" (for P3), "Check B4 is shut" and "Open washout W01". Complete names with Tab, and see that each is colored.
- **A check in other words may not be made.** "Confirm P5 is still isolated" only gets a LIVE note while P5 is live. Write "Confirm P5 is isolated."
- **A range is only its two ends.** "Check V3 to V6 are shut" passes with V4 open. List every name.
- **Work on a valve isn't checked for water behind it,** as in "Locate V4 and remove the bonnet". First confirm that the pipes on both sides are isolated, by name.
- **A heading isn't checked,** even if it's "# Cut P3". Nor is a step that's pasted after one with a word processor's line break. See that each step has a number.
- **A slip in the list can hide a route, and make a live pipe look dry.** A misspelled junction can be accepted between two pipes, at a shut valve, where three things meet, or if it spells another junction's name. Ditto marks (`"`) can swallow the rows between them. Spell out every cell, and check the list against the drawings.
- **Pressure, one-way valves and water that's left in a pipe aren't modeled.** Water is taken to run either way through every pipe and open valve.

### Supply and steps that you can lose
- **The draft can cut off a street that your steps kept supplied.** It undoes the latest move first, so if you open V10 a little, shut V6 and then open V10 fully, it shuts V10 before it opens V6. Read the affected streets, and reorder the draft if you need to.
- **There are a few ways to lose steps.** After Ctrl-K twice, Ctrl-Y puts back only the line break, so use Ctrl-Z. Ctrl-Q doesn't ask if the file was deleted after your last save. Ctrl-P overwrites steps that are kept in checklist.txt and begin with the checklist's title. A kill or a power cut loses what isn't saved.

### Harmless steps that are flagged, or that leave a pipe open
| What the editor does | Example | Write instead |
|-|-|-|
| It takes words that it doesn't know for work on the step's pipes. | "Close up P5 and tidy the site", "Confirm P5 is isolated and dry", "Flush P3 (High Street)" | Two steps, or "Flush P3 in High Street." |
| It takes a condition with a later "it" or "them" for work. | "Once control approves it, flush P3" | "Once control agrees, flush P3." |
| It opens up the pipe in a purpose that follows a comma, even one in the valve's place. | "Open V10 slowly, to feed P9" | "Open V10 slowly to feed P9." |
| After work in a step, it opens up a pipe that has only "then" or "do" for its verb. | "Shut V3 to isolate P4, then P5" | "Shut V3 to isolate P4 and P5." |
| It asks for a valve's name when work doesn't act straight on a pipe. | "Open up the joint on P5", "Shut V4 to isolate P5, then grind it" | "Open up P5 at the joint.", "Grind P5." |
| It flags a true check that has both positions. | "Check V3 is open and V10 is shut" | "Check V3 is open. Check V10 is shut." |
| It gives a street's words their usual meanings. | "Shut V3 in May Road" | "Shut V3." |
| It compares a time that's only mentioned. | "Warn residents that supply returns at 16:00" | "by 16:00", which isn't compared |
| It reads a time as ordinary words after an instruction that has no name. | "Close Mill Lane at 08:00" | "At 08:00, close Mill Lane." |

## What's proved, and what's only tested
The proofs hold for any list and any text, unless the program crashes, and nothing proves that it can't. **They're about the steps as the editor reads them, which may not be as the crew does.**

These are proved about reading a step.
- Every line is read, in order. No ASCII letter or digit is dropped, apart from a time or a number in front of the step. The rest of this list is about the text that's left.
- A listed name is always recognized, V1-4 is never taken for V1, and a word that's taken for an unknown name is flagged.
- A valve is operated, or a pipe closed up, only by a plain command that has its listed name, in a step with no word such as "if", "or" or "not". "Shut V1.", "Open V1 slowly." and "Close up P5." always count, for any name in ASCII.
- A valve that follows a verb such as *shut*, in the same instruction, is operated, flagged or read as a check. The exceptions are a landmark ("near V4"), and a verb that's forbidden or only describes ("not shut", "or shut", "the shut" or "is shut").
- A named pipe counts as opened up, unless its instruction starts with a harmless verb, with *shut*, *close* or "do not open", or with *open* for something else. Even then it counts if the instruction has a word such as *cut*, other than in a phrase such as "about the repair".
- Once a step has operated a valve or opened up a pipe, a pipe that's listed straight after "then" or "do" is opened up, and a valve there is flagged, unless it goes on with a command's own list.

These are proved about what follows from that reading.
- A pipe that's opened up, or checked to be dry, is flagged exactly when it's live. An opening is flagged for exactly the open pipes that it makes live.
- In a procedure with no flag, no open pipe is ever live, even within a step. Nor does a time go backward without a "Next day" heading, though finding a time with unusual spaces or marks beside it is only tested.
- Isolating valves are found for just the pipes that are dry where a step first opens them up. They're shut there, and while they stay shut, no other valve can let water into that pipe.
- What's worked out for the caret's line follows from the steps down to it, and is never out of date. Just the right valves are found to be left out at the end, and just the right pipes to be left open.
- After Ctrl-R, your own text is unchanged, no pipe is left open and no valve is left out, provided that their names are in ASCII.
- The checklist has the words of every step and flag, every valve that's left out, and a line for every street that loses supply, even within one step. If there's a flag, it says "DO NOT ISSUE", and `--print` doesn't exit with 0.
- Just the right names are found for the LIVE and "Stays" notes, however a step is worded, and each LIVE note is on the checklist.
- A list is only accepted if it has a source, and something else meets each source and each end of every normally open valve.
- The editor quits by itself only if the text is saved, or if you choose to discard it.

A few things are checked every time as the program runs, and would stop it before it gave a wrong answer, such as that a flag is on a step and that a loss of supply is under its own street.

These are only tested.
- Tests check how the editor recognizes a verb, an unknown name, a place, an amount and the end of a sentence. The proofs about reading rely on that, and their rule is a little looser than the editor's own.
- Tests check the rest of the reading. That covers which other plain commands count, the flags for a missing name, work that's found in other ways ("Locate P3 and cut it"), the wording of checks, the flags for a check of a valve or a faulty "close up", and text that isn't ASCII.
- Tests check that a time leaves the rest of its step as it was, and that only the times that go backward are flagged.
- Tests check the order of the draft, that it adds no flag, and that an "isolated by" note has no needless valve.
- Tests check the rest of the checklist. That covers its wording, order and wrapping, that each flag and note is printed below its own step, the warning about open pipes, the steps at which a street goes off and comes back, and that no other street is listed.
- Tests check the rest of reading the list, the screen, completion, and saving, even through a power cut. They also compare the editor with a plain model on generated networks, and run it on 100,000 pipes.

NOTES.md has the finer rules, and AGENTS.md has a map of the code.
