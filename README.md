# Valve Procedure Editor
A full-screen terminal editor for the instructions that shut down a water main. As you move through the steps, it shows which valves are shut, which pipes are still connected to a source, and which streets have lost supply. It flags a step that opens up a live pipe, drafts the reopening steps, and prints a checklist.

    stet build
    tmp/main example/network.csv example/mill-lane.txt
    tmp/main example/network.csv example/mill-lane.txt --print

F1 lists the keys. Tab completes a name, Ctrl-R drafts the reopening, Ctrl-S saves and Ctrl-Q quits. Ctrl-P shows the checklist and saves it as checklist.txt, or as `--checklist FILE`. `--print` writes it to standard output, for a printer, and exits with 1 if a step is flagged.

## The network
It's a CSV file with these columns. Pipes and valves run between junctions, which you name as you like. For a valve, `street` says where to find it.

    kind,name,from,to,normal,street
    source,Hilltop Reservoir,J1,,,
    valve,V1,J1,J2,open,Outside the bank
    pipe,P1,J2,J3,,High Street

The name of a pipe or a valve is one word that starts with a letter and has a digit, such as `V12` or `SV-104a`. Case doesn't matter.

## The steps
They're a text file with a step on each line, which the editor numbers. A line that starts with `# ` is a heading.

| Step | How it's read |
|-|-|
| Shut V2 and V3. | *Shut*, *close*, *open* and *reopen* operate the valves that are listed straight after them. |
| Cut P3. | *Cut*, *drill*, *open up*, or any verb that the editor doesn't know, opens up the pipe. |
| Flush P3. | *Flush*, *isolate*, *locate*, *warn* and a few others don't. |
| Check that V2 is shut. | It operates nothing, and is flagged unless it's true. |
| Shut V2 if needed. | It's flagged, and V2 doesn't count as operated. The same goes for a name that isn't listed. |

src/vocabulary.stet has all the words that matter. The editor can't check a step that names nothing, such as "Remove the bolts".

## What's proved
These hold for any network, and for the actions that the editor has read from the steps.
- A pipe that's opened up is flagged exactly when some route of pipes and open valves joins it to a source at that point.
- A valve only counts as operated if its listed name is a word of that step.
- The valves that are found to be left out at the end are exactly those out of their normal positions. The reopening is drafted from just those valves.
- The positions, connected pipes and streets without supply that are worked out for the caret's line follow from the steps down to that line, and are never out of date.
- Every street that loses supply at any point, even within one step, is among the affected streets.

## What's only tested
Reading the CSV file, splitting a step into words, and **deciding what an English sentence tells the crew to do**. So read the checklist before you issue it.

Also only tested are the other flags, the route that a flag names, the mark "(part)", the wording and order of the reopening steps, completion, saving, and putting all of this on the screen and the checklist. One test compares the lists and the flags with a plain model on generated networks, and another runs the built program on 100,000 pipes.
