# Notes

## Open questions
None.

## What must always hold
1. A minute on two devices counts once toward my daily total, and once toward each other allowance that it falls under.
2. I can always call my family, and it never costs me a minute.
3. Bonus minutes don't get me past bedtime unless a parent says so, and then only for as long as they last.
4. A carried minute is one that I really left unused this week, within the limits, and I can spend it only once, at the weekend.
5. If I'm told that I may go on, doing so never puts me over an allowance.
6. I'm never stopped without a true reason, and the time that I'm told is the time that I'm stopped.
7. When a parent lets me stay up on one night, that gets me past bedtime on no other night.
8. Whatever bonuses I have, only calls to family are allowed between the start of the family's day and the end of that morning's bedtime.
9. Nothing in the log can stop me calling my family.
10. A row that was never ended counts on no day but its own.
11. Passing over a row never gives me a minute.
12. While a pause or off hours cover something, no minutes of any kind let me do it.
13. Neither a pause nor off hours ever stops a call to my family, or makes it count.
14. An allowance that's paused in the daytime saves me nothing from that day.
15. However many days I keep a bonus, it gives me no more minutes in all than I was given.
16. A kept bonus gives me nothing before its date, or after that week's Sunday.
17. A call with one of my family is a family call, whichever capitals or apostrophe their name is typed with.
18. A log with no header never gives me a minute.
19. Once my school dates have run out, every answer about my minutes says so.

## Other rules
- A day ends at 04:00 unless the family says otherwise, so that midnight doesn't hand out a fresh allowance or cut a late film short.
- Evening begins at 18:00. A day that starts then or later has the next date, and one that starts earlier has the date that it starts on.
- A bonus for games pays for games and for the allowances around games, and no other activity can spend it. A bonus for all screen time doesn't lift the limit on games.
- A parent's word at bedtime allows only that bonus's minutes, for that bonus's activity, from the bedtime that begins on its date until the family's day ends. It doesn't move bedtime.
- After its own date, a kept bonus that had a parent's word is an ordinary one. It goes before carried minutes, and its notes don't name the parent.
- Use past an inner limit under a parent's word shows only as over, and not as without permission. It spends the word's minutes.
- Free hours don't beat bedtime.
- Going over isn't punished. It's counted and shown, but never taken from another day.
- A child's family is the parents, the other children and the listed relatives. Any other call is ordinary screen time.
- A clock minute counts whole if any part of it is used. The minute that's asked about isn't counted yet, and nor is anything after it.
- A time of ending assumes that the child does only that activity from now on, and a time of resuming that they do nothing. Both look 7 days ahead, and say so if nothing changes by then.
- A row that has an end isn't named as still on, even if that end is after the minute that's asked about.
- If there are several reasons to stop, a pause is named first, then bedtime, then off hours, and then the outermost allowance. Of several pauses, or several off hours, it's the first listed.
- Use that wasn't allowed is still counted. If bedtime forbade it, it's also reported by `--week`, and is drawn from the allowances as in the daytime, though no hours are free.
- Use that a pause or off hours cover is never free, and is paid for like any other, by bonuses too. So past bedtime it spends a parent's word, and then isn't without permission.
- `--week` counts a minute once as during a pause, and once as in off hours, if something that they cover was on. One minute can be in both notes, and in bedtime's.
- Minutes are spent in this order: usual, bonus, carried, and last a bonus that's good past bedtime. Where either of two bonuses would do, an ordinary one goes first, then one without `keep`, then the one for the narrower activity, then the one with the earlier date, and then the first listed. So of two with a parent's word, the one without `keep` goes first too.
- A minute that a bonus pays for is paid in the allowances around it, even if another device is on too. That other activity still draws on its own allowances, and the bonus doesn't make it allowed.
- Bonus minutes aren't carried, and nor are Saturday's leftovers. Carried minutes end with Sunday.
- What's left of a bonus with `keep` passes to the next day as bonus minutes, until Sunday ends. The limits on carrying don't apply to it, and a pause doesn't take it away.
- Each allowance carries for itself, so carried minutes for games still need room in the daily total.
- An allowance puts nothing aside on a weekday if a pause covers its own activity in any minute outside bedtime. So a pause of `fun` stops `games` carrying too, unless that's an exception, but not `screen`. Time under a parent's word is still bedtime.
- A day with nothing in the log is a day of no use, so its leftovers are carried.
- The rules have no history. Changing one recounts the whole week.
- A bonus pays for minutes that went over earlier on its day, so one who is 15 minutes over and is then given 15 has none left. A kept one never pays for a day before its date.
- An activity with no allowance of its own has only those around it. A child with no school dates has only days off.
- "School dates ended" goes by the day that's asked about, even if a time in the answer is after the last term. A gap between terms has no such line.
- Without `school_night_bedtime`, `bedtime` holds every night. Without `bedtime`, other nights have none.
- A bedtime has to include `day_starts`, and free hours and off hours can't cross it. One that both begins and ends at `day_starts` is no bedtime at all, though such free hours or off hours last all day.
- A bedtime that begins exactly at `day_starts` leaves a parent's word nothing to cover. If tonight's bedtime begins before this morning's has ended, the word waits until it has.
- A bedtime or other rule at a time that the clocks skip takes effect at the jump, and at a time that they repeat, the first time. In the log or `--at`, such a time is refused unless it has an offset, or its row is passed over.
- A pause has to end after it begins as its times are written. One that the clocks skip altogether is accepted, covers nothing and doesn't stop carrying.
- `family calls` isn't an activity, so a pause or off hours that name it, even as an exception, are refused.
- A printed time that the clocks repeat says whether it's before or after they go back.
- Accents count in a name, apart from the dot on an i. A relative whose name matches a parent's or a child's is refused, as listed twice.
- Weekdays, time zones and the log's columns have to be written exactly. An unknown child, activity or field of the rules is refused. Extra columns are ignored.
- A finish drops its row even if it ends after the minute that's asked about, or as soon as it starts.
- A row with too few or too many cells, or with bytes that aren't UTF-8, is broken CSV, so it refuses the log whoever it names.
- A refusal counts the log's lines as an editor does, with blank ones and those inside a cell.
- The full table isn't a question about a family call, so a bad log refuses all of it.
- Whoever can edit the rules file is trusted to speak for the parent that it names.
- The minute that's asked about has to begin in the years 1 to 9998.
