# Notes

## Open questions
- **Should a pipe stay "opened up" until a later step closes it?** The spec only flags the step that opens it up. So a later step that lets water back in isn't flagged, whether or not the repair is finished.
- **Which sentences does the authority use?** The spec gives no wording. Where a sentence leaves doubt, the editor takes the safer reading: a valve isn't operated and the step is flagged, and a pipe counts as opened up.

## What must always hold
1. A step that opens up a pipe is flagged while any open route connects that pipe to a source.
2. A valve name that isn't recognized never counts as operated.
3. Every valve that's left out of its normal position at the end is listed.
4. The screen shows the valves and the supply as they are after the caret's line. No later step counts.
5. Every street that loses supply at any step is on the checklist, and so is every flag.
6. The drafted reopening steps put every valve back in its normal position.
7. What the planner has typed isn't lost, unless she chooses to discard it.
