# Reviews

## 2027-01-07, at d189391
There are three bugs. The first two let a dangerous procedure pass with no flag. Every case uses example/network.csv and `--print`, and a slash parts the steps.

### Bugs, worst first
**1. An opening with no valve's name isn't flagged if it mentions a dry pipe.**
- Input: "Shut V3 and V4." / "Cut P5." / "Locate V10 and open it slowly to flush P5." / "Close up P5." / "Open V3 and V4."
- Right answer: step 3 is flagged, and the exit code is 1. NOTES.md's rule 8 says that a command that doesn't count is always flagged, and this one is if "to flush P5" is left off. A crew that obeys it floods the cut main, and leaves the zone boundary open.
- It did: exit with 0, with no flag, no warning and no valve left out. Step 3 has `Stays shut: V10` and `P5 isolated by: V3, V4, V10`. The screen shows V10 shut and P5 isolated there too.
- It also hides a live cut: "Shut V3 and V4." / "Reopen them to flush P5." / "Cut P5." exits with 0, and the only note on steps 2 and 3 says that P5 is isolated.
- These pass too while P5 is dry: "Open both slowly to refill P5.", "Open the boundary sluice to flush P5.", "Locate V4 on P5 and wind it back.", and the mistyped "Open VIO to flush P5." and "Open 10 to flush P5."

**2. A check with "isn't" or "no longer" is read as its opposite, and "half shut" as shut.**
- Input: "Shut V3 and V4." / "Make sure V10 isn't shut." / "Cut P5." / "Close up P5." / "Open V3 and V4."
- Right answer: step 2 is flagged, as it is with "is not". README.md says that a check is flagged unless it's true, and V10 is shut. A crew that makes it true cuts a live main.
- It did: exit with 0, with no flag and no warning. Step 2 only has the note `Stays shut: V10`.
- These false checks pass too: "Make sure V10 is no longer shut." and "Check V3 and V4 aren't open." with the valves as normal, and "Leave V4 half shut." and "Make sure V4 is only partly closed." once V4 is shut.
- The true check "Check V10 isn't open." is flagged, with the words "V10 isn't open at this step."

**3. A comma in a plain command makes its pipe count as opened up.** This errs on the safe side.
- Input: "Open V10 at Orchard Way, zone boundary to feed P9."
- Right answer: no flag, and a LIVE note for P9, as "Open V10 at Orchard Way to feed P9." gets. That's V10's place as listed, with a purpose that README.md allows, and NOTES.md says that a comma in a valve's place doesn't end a part.
- It did: exit with 1, with the flag "P9 is still live" and the warning "Left open at the end: P9."
- So it is with "Open V10 slowly, to feed P9." and "Shut V2 on P3 at High Street, outside the bank." In "Shut V3 and V4, to isolate P5." / "Open V3 and V4.", the flag is "Opening V3 lets water into P5, open since step 1", though nothing was cut.

### Gaps for the owner to decide
README.md or NOTES.md allows each of these. Each exits with 0, and could hurt a crew.
- **Times aren't compared.** "At 10:00, shut V3 and V4." / "At 09:00, cut P5." says that P5 is isolated. After a cut, "Close up P5 at 13:00." / "Open V3 and V4 at 12:00." passes too.
- **Work on a main that isn't named.** With V3 and V4 shut, High Street is live. But "Drill the High Street main to feed P5.", "Connect P5 to the High Street main.", "Cut the High Street main near P5." and README.md's two examples only get `P5 isolated by`. "Remove the split length between V2 and V3." only gets `Stays open`, and "Replace the burst section in High Street." gets nothing.
- **A remark that takes a command back or reorders it.** "Shut V4. Only in an emergency.", "Shut V4 and stop at 3 turns." and "Shut V4 to isolate P5 in an emergency." all count as shutting V4. "Shut V3 and V4. Cut P5 first." and "Close up P5. Open V3 first." pass.
- **Water that's let in by other words.** "Restore supply." or "Leave V3 on." passes between the shutting and the cut. So do "Restore supply to P5." and "Recharge P5." while P5 is open.
- **Work after a harmless verb, or in a purpose.** "Flush P3 by cracking the flange." and "Open V10 to feed School Street while you grind through P3." only get a LIVE note. "Flush P5 by cracking the flange, then shut V3 and V4, then cut P5." doesn't get even that.
- **A check of a live pipe in slightly other words.** "Confirm at 09:20 that P5 is isolated.", "Confirm P5 is still isolated." and "Confirm P5 in Mill Lane is isolated." only get a LIVE note.
- **A misspelled junction.** With V5's J4 typed as J14, the list is accepted, and "Shut V3." / "Cut P5." passes.
- **A heading isn't checked,** so "# Cut P3" is printed with no flag and no note.

Less seriously, a time at the end of an instruction with no name is ordinary words. So "Close Mill Lane at 08:00." is flagged, and "Flush P5 and take a sample at 13:30." opens up P5, though both pass without their times.

### What else was tried, and held
- About 270 procedures written by hand, with times in each place and near misses, and 150,000 random steps with odd characters, for panics.
- 16,000 random keys, pastes and resizes, down to one cell. Completion, Ctrl-R twice, undo and redo, and a draft for names that aren't ASCII.
- Saving through a link, into a missing folder, over a file that was replaced, and from two editors. Unsaved steps after three signals and a closed terminal. A checklist aimed at the steps or the network, and one piped back in as steps.
- The list cut short at every byte, doubled, and with a byte-order mark and CRLF.
- 100,000 pipes, where one step with 200 timed valves prints in 6 s.
