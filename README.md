# Valve Procedure Editor
A full-screen terminal editor for the instructions that shut down a water main. As you move through the steps, it shows which valves are shut, which pipes are still connected to a source, and which streets have lost supply. It flags a step that opens up a live pipe, drafts the reopening steps, and prints a checklist.

    stet build
    tmp/main example/network.csv example/mill-lane.txt
    tmp/main example/network.csv example/mill-lane.txt --print

F1 lists the keys. Tab completes a name, Ctrl-R drafts the reopening, Ctrl-S saves and Ctrl-Q quits. Ctrl-P shows the checklist and saves it as checklist.txt, or as `--checklist FILE`. `--print` writes it to standard output, for a printer, and exits with 1 if a step is flagged.

## The network
It's a CSV file with these columns. Pipes and valves run between junctions, which you name as you like. For a valve, `street` says where to find it.

    kind,name,from,to,normal,street
    source,Hilltop Reservoir,J1,,,
    valve,V1,J1,J2,open,Outside the bank
    pipe,P1,J2,J3,,High Street

The name of a pipe or a valve is one word that starts with a letter and has a digit, such as `V12` or `SV-104a`. Case doesn't matter.

## The steps
They're a text file with a step on each line, which the editor numbers. A line that starts with `# ` is a heading.

| Step | How it's read |
|-|-|
| Shut V2 and V3. | *Shut*, *close*, *open* and *reopen* operate the valves that are listed straight after them, if the command is plain. |
| Cut P3. | *Cut*, *drill*, *open up*, or any verb that the editor doesn't know, opens up the pipe. |
| Flush P3. | *Flush*, *isolate*, *locate*, *warn* and a few others don't. |
| Check that V2 is shut. | It operates nothing, and is flagged unless it's true. |
| Close the V2 cover. | It isn't plain, so it's flagged, and V2 doesn't count as operated. The same goes for a name that isn't listed. |

src/vocabulary.stet has all the words that matter. The editor can't check a step that names nothing, such as "Remove the bolts".

## Plain commands
**A valve is operated only by a plain command, and anything else is flagged.** A command is plain if both of these hold.
- Each earlier part of its sentence starts with a verb that the editor knows, as in "Warn residents, then shut V3". Words such as "first" may come before that verb.
- After the valves' names, there's nothing but the following, until the sentence ends or its next instruction begins (after "and" or "then", or after a comma with a known verb):
  - the words *slowly, fully, carefully, gently, clockwise, anticlockwise, first, next, now, finally, also, please, do, make, both, up, off, down, valve* and *valves*;
  - "in", "at" or "on" with a pipe's name, a street or that valve's place, as the network gives them;
  - a purpose, which is "to" and a verb that the editor knows, as in "to isolate P5" or "to feed School Street from the east".

An opening may also be partial, as in "a quarter turn", and its sentence may begin with a part that starts with "When", "Once" or "After".

If a command isn't plain, none of its valves is operated, and the flag quotes the first word that's in the way. Put a remark in a sentence of its own: write "Shut V1. Expect 12 turns." for "Shut V1 (12 turns)".

**The rule has a limit.** Words inside a purpose, or in another sentence or instruction, aren't understood, beyond doubtful words such as "if", "or" and "not". So "Shut V4 to isolate P5 in an emergency" and "Shut V4. Only in an emergency." both count as shutting V4.

## What's proved
These hold for any network, and for the actions that the editor has read from the steps.
- A pipe that's opened up is flagged exactly when some route of pipes and open valves joins it to a source at that point.
- A valve only counts as operated if its listed name is a word of that step.
- Once a command has been read as not counting, it's flagged on its line.
- The valves that are found to be left out at the end are exactly those out of their normal positions. The reopening is drafted from just those valves.
- The positions, connected pipes and streets without supply that are worked out for the caret's line follow from the steps down to that line, and are never out of date.
- Every street that loses supply at any point, even within one step, is among the affected streets.

## What's only tested
Reading the CSV file, splitting a step into words, and **deciding what an English sentence tells the crew to do**, which includes finding its commands and whether they're plain. So read the checklist before you issue it.

Also only tested are the other flags, the route that a flag names, the mark "(part)", the wording and order of the reopening steps, completion, saving, and putting all of this on the screen and the checklist. One test builds commands from pieces that the rule allows or doesn't, another compares the lists and the flags with a plain model on generated networks, and a third runs the built program on 100,000 pipes.
