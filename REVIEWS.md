# Reviews
Bugs 1, 2, 4 and 5 have since been fixed, and times are now compared. The other findings still stand.

## 2027-01-07, at d189391
There are three bugs. The first two let a dangerous procedure pass with no flag. Every case uses example/network.csv and `--print`, and a slash parts the steps.

### Bugs, worst first
**1. An opening with no valve's name isn't flagged if it mentions a dry pipe.**
- Input: "Shut V3 and V4." / "Cut P5." / "Locate V10 and open it slowly to flush P5." / "Close up P5." / "Open V3 and V4."
- Right answer: step 3 is flagged, and the exit code is 1. NOTES.md's rule 8 says that a command that doesn't count is always flagged, and this one is if "to flush P5" is left off. A crew that obeys it floods the cut main, and leaves the zone boundary open.
- It did: exit with 0, with no flag, no warning and no valve left out. Step 3 has `Stays shut: V10` and `P5 isolated by: V3, V4, V10`. The screen shows V10 shut and P5 isolated there too.
- It also hides a live cut: "Shut V3 and V4." / "Reopen them to flush P5." / "Cut P5." exits with 0, and the only note on steps 2 and 3 says that P5 is isolated.
- These pass too while P5 is dry: "Open both slowly to refill P5.", "Open the boundary sluice to flush P5.", "Locate V4 on P5 and wind it back.", and the mistyped "Open VIO to flush P5." and "Open 10 to flush P5."

**2. A check with "isn't" or "no longer" is read as its opposite, and "half shut" as shut.**
- Input: "Shut V3 and V4." / "Make sure V10 isn't shut." / "Cut P5." / "Close up P5." / "Open V3 and V4."
- Right answer: step 2 is flagged, as it is with "is not". README.md says that a check is flagged unless it's true, and V10 is shut. A crew that makes it true cuts a live main.
- It did: exit with 0, with no flag and no warning. Step 2 only has the note `Stays shut: V10`.
- These false checks pass too: "Make sure V10 is no longer shut." and "Check V3 and V4 aren't open." with the valves as normal, and "Leave V4 half shut." and "Make sure V4 is only partly closed." once V4 is shut.
- The true check "Check V10 isn't open." is flagged, with the words "V10 isn't open at this step."

**3. A comma in a plain command makes its pipe count as opened up.** This errs on the safe side.
- Input: "Open V10 at Orchard Way, zone boundary to feed P9."
- Right answer: no flag, and a LIVE note for P9, as "Open V10 at Orchard Way to feed P9." gets. That's V10's place as listed, with a purpose that README.md allows, and NOTES.md says that a comma in a valve's place doesn't end a part.
- It did: exit with 1, with the flag "P9 is still live" and the warning "Left open at the end: P9."
- So it is with "Open V10 slowly, to feed P9." and "Shut V2 on P3 at High Street, outside the bank." In "Shut V3 and V4, to isolate P5." / "Open V3 and V4.", the flag is "Opening V3 lets water into P5, open since step 1", though nothing was cut.

### Gaps for the owner to decide
README.md or NOTES.md allows each of these. Each exits with 0, and could hurt a crew.
- **Times aren't compared.** "At 10:00, shut V3 and V4." / "At 09:00, cut P5." says that P5 is isolated. After a cut, "Close up P5 at 13:00." / "Open V3 and V4 at 12:00." passes too.
- **Work on a main that isn't named.** With V3 and V4 shut, High Street is live. But "Drill the High Street main to feed P5.", "Connect P5 to the High Street main.", "Cut the High Street main near P5." and README.md's two examples only get `P5 isolated by`. "Remove the split length between V2 and V3." only gets `Stays open`, and "Replace the burst section in High Street." gets nothing.
- **A remark that takes a command back or reorders it.** "Shut V4. Only in an emergency.", "Shut V4 and stop at 3 turns." and "Shut V4 to isolate P5 in an emergency." all count as shutting V4. "Shut V3 and V4. Cut P5 first." and "Close up P5. Open V3 first." pass.
- **Water that's let in by other words.** "Restore supply." or "Leave V3 on." passes between the shutting and the cut. So do "Restore supply to P5." and "Recharge P5." while P5 is open.
- **Work after a harmless verb, or in a purpose.** "Flush P3 by cracking the flange." and "Open V10 to feed School Street while you grind through P3." only get a LIVE note. "Flush P5 by cracking the flange, then shut V3 and V4, then cut P5." doesn't get even that.
- **A check of a live pipe in slightly other words.** "Confirm at 09:20 that P5 is isolated.", "Confirm P5 is still isolated." and "Confirm P5 in Mill Lane is isolated." only get a LIVE note.
- **A misspelled junction.** With V5's J4 typed as J14, the list is accepted, and "Shut V3." / "Cut P5." passes.
- **A heading isn't checked,** so "# Cut P3" is printed with no flag and no note.

Less seriously, a time at the end of an instruction with no name is ordinary words. So "Close Mill Lane at 08:00." is flagged, and "Flush P5 and take a sample at 13:30." opens up P5, though both pass without their times.

### What else was tried, and held
- About 270 procedures written by hand, with times in each place and near misses, and 150,000 random steps with odd characters, for panics.
- 16,000 random keys, pastes and resizes, down to one cell. Completion, Ctrl-R twice, undo and redo, and a draft for names that aren't ASCII.
- Saving through a link, into a missing folder, over a file that was replaced, and from two editors. Unsaved steps after three signals and a closed terminal. A checklist aimed at the steps or the network, and one piped back in as steps.
- The list cut short at every byte, doubled, and with a byte-order mark and CRLF.
- 100,000 pipes, where one step with 200 timed valves prints in 6 s.

## 2027-01-07, a second review, at 44131b6
There are six more bugs, and the first five let a dangerous procedure pass with no flag. The code hasn't changed since the review above, so its three still stand. The cases are written as they are there.

### Bugs, worst first
**4. A pipe or a valve isn't flagged if a harmless instruction parts it from its verb.**
- Input: "Shut V3, V4 and V6." / "Cut P5." / "Open V6 and tag it, then do V10." / "Close up P5." / "Open V3 and V4."
- Right answer: step 3 is flagged, as "Open V6, then do V10." and "Do V10." are. README.md says that a valve is operated by a plain command, and anything else is flagged. A crew that obeys it floods the cut main, and leaves the zone boundary open.
- It did: exit with 0, with no flag and no valve left out. Step 3 has `Stays shut: V10`.
- It also hides a live cut. After "Shut V3 and V4.", "Cut P5 and inspect it, then do P3." exits with 0, and P3 only gets a LIVE note. "Cut P5, then do P3." is flagged, as SPEC.md requires.
- So it is without "do", as in "Cut P5 and inspect it, then P3." and "Shut V3 and tag it, then V4."

**5. Work that begins with "when", "once" or "if" is missed if a comma comes before it or after it.**
- Input: "Expose P3. When ready grind it through, then call control."
- Right answer: "P3 is still live", which it gets if ", then call control" is left off. NOTES.md says that an instruction with an unknown verb and no pipe of its own opens up every pipe in its step.
- It did: exit with 0, with only a LIVE note, and no pipe left open.
- So it is with "Expose P3, if cracked take it out." and "Expose P3, once exposed grind it through." "Locate V10. When ready wind it back, then call control." passes with `Stays shut: V10`, and is flagged without its last part.

**6. A name with a mistyped letter isn't flagged after "replace", "remove", "weld" or a check.**
- Input: "Replace O3.", a slip of one key for the live P3.
- Right answer: the flag that "Cut O3." gets, that O3 isn't listed. NOTES.md says that a word is flagged as an unknown name if it stands where a name belongs.
- It did: exit with 0, with no flag and no note.
- So it is with "Remove B3.", "Weld R3.", "Confirm O3 is isolated.", "Check B4 is shut." and, while P5 is dry, "Cut P5 and replace O3." With the row `valve,WO1,J10,X,shut,Weir Close washout` added, "Open washout W01." (with a zero) passes too, and WO1 isn't listed as left open.

**7. "a.m.," or "etc.," makes a command count that isn't plain.**
- Input: "Shut V3." / "Tomorrow at 9 a.m., shut V4." / "Cut P5." / "Close up P5." / "Open V3 and V4."
- Right answer: steps 2 and 3 are flagged, as they are with "9am" or "9 A.M." README.md says that each earlier part of the sentence has to start with a known verb, and no reader would end a sentence at a full stop with a comma after it.
- It did: exit with 0, with no warning, and `P5 isolated by: V3, V4, V10`.
- "In case of flooding etc., shut V4." and "Tomorrow at 9 a.m., close up P5." count too.

**8. Work on another street's main is missed if the street ends in "St."**
- Input: with "High Street" changed to "High St." throughout the list, "Shut V3 and V4." / "Expose P5. In High St., cut the main." / "Close up P5." / "Open V3 and V4."
- Right answer: "Name the pipe" on step 2, since NOTES.md has this very wording, "In High Street, cut the main". It's flagged if the step leaves out the street's full stop. That main is live.
- It did: exit with 0, with no warning, and `P5 isolated by: V3, V4, V10`.

**9. A true check of one open valve and one shut valve is flagged.** This errs on the safe side.
- Input: "Check V3 is open and V10 is shut."
- Right answer: no flag, as when it's two sentences. README.md says that a check is flagged unless it's true.
- It did: exit with 1, with `V3 doesn't count as operated. Write "Shut V3" or "Open V3".`, and the same for V10.

### More gaps for the owner to decide
None of these gets a flag or a question.
- **Ctrl-R can cut off streets that the procedure kept supplied.** After "Open V10 a quarter turn." / "Shut V6." / "Open V10 fully." / "Shut V3 and V4." / "Cut P5.", the draft shuts V10 before it opens V6. So School Street and Orchard Way go off at step 9, for no need. The checklist does list them.
- **A range is only its two ends.** After "Shut V3 and V6.", "Check V3 to V6 are shut." passes with V4 and V5 open. "Replace P4 to P9." passes while P7 is live.
- **Work on a valve with water behind it.** After "Shut V3 and V4.", "Locate V4 and remove the bonnet." only gets `Stays shut: V4`, though P7 is live.
- **A step that points at another.** "Shut V3 and V4." / "Cut P5." / "Undo step 1." passes. So does "Do step 1 again.", though "Repeat step 1." is flagged.
- **A listed washout that isn't named.** With bug 6's row, "Open the washout in Weir Close." leaves no valve out at the end.
- **Ditto marks in a list typed by hand.** With a lone `"` as the street of both P6 and V4, V4's row becomes part of P6's street. The list is accepted, and "Shut V3." / "Cut P5." passes.
- **A word processor's line break.** Paste "# Repair", a vertical tab and "Cut P3." The screen shows the cut on a row of its own, with no number, but it's part of the heading and isn't checked.
- **Three ways to lose steps.** Ctrl-K twice, to take a whole line, and then Ctrl-Y puts back only the line break, though Ctrl-Z recovers the step. Ctrl-Q doesn't ask if the file was deleted after the last save. And Ctrl-P overwrites the steps if they're kept in checklist.txt and begin with the checklist's title.

Less seriously, NOTES.md says that a list is refused if it uses a name twice, but a source may share its name with another source or with a valve.

### What else was tried, and held
- About 350 procedures, including 17 awkward street names in 12 wordings each.
- Lists with stray or unclosed quotes, bare CRs, repeated or empty columns, a bypass valve and a washout.
- The built editor in a real terminal: wrapped lines, completion inside brackets, pasted control characters, and save, print and quit in one burst.
- The checklist for streets that go off twice, in part, or within one step.
- 100,000 pipes, where cutting off the whole city 50 times prints in 2 s, and 400 steps on one line in 5 s. Typing a 25-key step above 400 others takes 5 s in all, and Ctrl-P takes 4 s.
