# Notes

## Open questions
None.

## What must always hold
1. A minute on two devices counts once toward my daily total, and once toward each other allowance that it falls under.
2. I can always call my family, whichever capitals or apostrophe their name is typed with, and it never costs me a minute. No pause, no off hours and nothing in the log can change that.
3. Bonus minutes get me past bedtime only if a parent says so, only on that night, and only for as long as they last. They never do between the start of the family's day and the end of that morning's bedtime, when only calls to family are allowed.
4. A carried minute is one that I really left unused this week, within the limits, on a day when its allowance wasn't paused in the daytime. I can spend it only once, at the weekend.
5. A kept bonus gives me no more minutes in all than I was given, and none before its date or after that week's Sunday.
6. While a pause or off hours cover something, no minutes of any kind let me do it.
7. If I'm told that I may go on, doing so never puts me over an allowance.
8. I'm never stopped without a true reason, and the time that I'm told is the time that I'm stopped.
9. A row that was never ended counts on no day but its own.
10. Neither a row that's passed over nor a log with no header ever gives me a minute.
11. Once my school dates have run out, every answer about my minutes says so.

## Other rules
These are the ones that neither SPEC.md nor README.md gives.

### Counting
- A clock minute counts whole if any part of it is used. The minute that's asked about isn't counted yet, and nor is anything after it.
- An activity with no allowance of its own has only those around it. A child with no school dates has only days off.
- Going over isn't punished. It's counted and shown, but never taken from another day.
- Use that wasn't allowed is still counted, and is paid for like any other, by bonuses too.
- Free hours don't beat bedtime, so use at bedtime is never free.
- The rules have no history. Changing one recounts the whole week.

### Bonuses
- A bonus for games pays for games and for the allowances around games, and no other activity can spend it. A bonus for all screen time doesn't lift the limit on games.
- A minute that a bonus pays for is paid in the allowances around it, even if another device is on too. That other activity still draws on its own allowances, and the bonus doesn't make it allowed.
- A bonus pays for minutes that went over earlier on its day, so one who is 15 minutes over and is then given 15 has none left.
- Minutes are spent in this order: usual, bonus, carried, and last a bonus that's good past bedtime. Where either of two bonuses would do, an ordinary one goes first, then one without `keep`, then the one for the narrower activity, then the one with the earlier date, and then the first listed.
- After its own date, a kept bonus that had a parent's word is spent as an ordinary one, and its notes don't name the parent.
- A parent's word doesn't move bedtime, so a pause that falls only in time under a word doesn't stop carrying.
- Use under a parent's word spends the word's minutes and isn't without permission, even if a pause or off hours cover it, or it goes over an inner limit.

### Carrying
- Bonus minutes aren't carried.
- Each allowance carries for itself, so carried minutes for games still need room in the daily total.
- A day with nothing in the log is a day of no use, so its leftovers are carried.

### Answers
- Of several allowances that are used up, the outermost is named. Of several pauses, or several off hours, it's the first listed.
- In `--week`, one minute can be in the notes for a pause, for off hours and for bedtime.
- "School dates ended" goes by the day that's asked about, even if a time in the answer is after the last term.
- A printed time that the clocks repeat says whether it's before or after they go back.
- The minute that's asked about has to begin in the years 1 to 9998.

### The rules file
- Without `school_night_bedtime`, `bedtime` holds every night. Without `bedtime`, other nights have none.
- A bedtime has to include `day_starts`, and free hours and off hours can't cross it. One that both begins and ends at `day_starts` is no bedtime at all, though such free hours or off hours last all day.
- A bedtime that begins exactly at `day_starts` leaves a parent's word nothing to cover. If tonight's bedtime begins before this morning's has ended, the word waits until it has.
- A bedtime or other rule at a time that the clocks skip takes effect at the jump, and at a time that they repeat, the first time.
- A pause has to end after it begins as its times are written. One that the clocks skip altogether is accepted, covers nothing and doesn't stop carrying.
- `family calls` isn't an activity, so a pause or off hours that name it, even as an exception, are refused.
- Accents count in a name, apart from the dot on an i.
- Weekdays and time zones have to be written exactly. An unknown activity or field is refused, as is a question about an unknown child or activity.
- Whoever can edit the rules file is trusted to speak for the parent that it names.

### The log
- Its columns have to be named exactly, and extra ones are ignored.
- In the log or `--at`, a time that the clocks skip or repeat is refused unless it has an offset, or its row is passed over.
- A finish drops its row even if it ends after the minute that's asked about, or as soon as it starts.
- A row with too few or too many cells, or with bytes that aren't UTF-8, is broken CSV, so it refuses the log whoever it names.
- A refusal counts the log's lines as an editor does, with blank ones and those inside a cell.
- The full table isn't a question about a family call, so a bad log refuses all of it.
