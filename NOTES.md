# Notes

## Open questions
- **Should a pipe stay "opened up" until a later step closes it?** The spec only flags the step that opens it up. So a later step that lets water back in isn't flagged, whether or not the repair is finished.
- **Which sentences does the authority use?** The spec gives no wording. Where a sentence leaves doubt, the editor takes the safer reading: a valve isn't operated and the step is flagged, and a pipe counts as opened up. Some harmless steps have to be reworded for that, since a flag can't be dismissed.
- **Should an opening that's in doubt count as open?** "Open V10 if needed" is flagged and doesn't count, so a later cut isn't also flagged for the route through V10.
- **Are there real lists with pipes that nothing can feed?** Such a list is refused, since a misspelled junction would make a live pipe look safe. An abandoned main has to be left out of it.

## What must always hold
1. A step that opens up a pipe is flagged while any open route connects that pipe to a source.
2. A valve name that isn't recognized never counts as operated.
3. Every valve that's left out of its normal position at the end is listed.
4. The screen shows the valves and the supply as they are after the caret's line. No later step counts.
5. Every street that loses supply at any step is on the checklist, and so is every flag.
6. The drafted reopening steps put every valve back in its normal position.
7. What the planner has typed isn't lost, unless she chooses to discard it.

## Other rules
- Water runs either way through every pipe and open valve. Pressure, one-way valves and water that's left in a pipe aren't modeled.
- A list is refused if it has no source, uses a name twice, or has a pipe or a valve with both ends at one junction. Extra columns are ignored.
- Every procedure starts with the valves in their normal positions. Within a step, things happen in the order that they're written.
- A street has lost supply if one of its pipes that normally has water has none. It's marked "(part)" if another still has water. A pipe with no street is listed as "Along P7".
- A word such as "if", "or" or "not" anywhere in a step keeps all of its valves from being operated. "Half" or "partly" stops a shutting, but not an opening.
- A word is flagged as an unknown name if it starts as a listed name does (V99), or stands where a name belongs. The road A38 isn't.
- A number that's typed before a step, as in "3." or "3)", is ignored, and the checklist has the editor's own number. A heading is printed, but never checked.
- The reopening is added at the end, wherever the caret is, and undoes the latest move first.
- A checklist with flags is still printed, under "DO NOT ISSUE". Valves that are left out get a warning there, but aren't a flag. A checklist never replaces a file that isn't one.
- Quitting asks about unsaved changes, and saving asks before it overwrites a file that was changed elsewhere. After a hangup or SIGTERM, unsaved steps go to unsaved-steps-N.txt in the working folder. A kill or a power cut loses them.
- The exit code is 2 if a file or the terminal can't be used.
