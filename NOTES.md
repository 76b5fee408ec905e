# Notes

## Open questions
SPEC.md is a brief, so these were decided without the owner.

- **When does a day end?** At 04:00 unless the family says otherwise, so that midnight doesn't hand out a fresh allowance or cut a late film short.
- **What does a bonus add to?** A bonus for games pays for games and for the allowances around games, and no other activity can spend it. A bonus for all screen time doesn't lift the limit on games.
- **What does a parent's word at bedtime allow?** Only that bonus's minutes, for that bonus's activity. It doesn't move bedtime.
- **Do free hours beat bedtime?** No.
- **Is going over punished?** No. It's counted and shown, but never taken from another day.
- **Who is family?** The parents, the children and the listed relatives. Any other call is ordinary screen time.

## What must always hold
1. A minute on two devices counts once toward my daily total, and once toward each other allowance that it falls under.
2. I can always call my family, and it never costs me a minute.
3. Bonus minutes don't get me past bedtime unless a parent says so, and then only for as long as they last.
4. A carried minute is one that I really left unused this week, within the limits, and I can spend it only once, at the weekend.
5. If I'm told that I may go on, doing so never puts me over an allowance.
6. I'm never stopped without a true reason, and the time that I'm told is the time that I'm stopped.

## Other rules
- A clock minute counts whole if any part of it is used. The minute that's asked about isn't counted yet, and nor is anything after it.
- A time of ending assumes that the child does only that activity from now on, and a time of resuming that they do nothing. Both look 7 days ahead, and say so if nothing changes by then.
- If there are several reasons to stop, bedtime is named first, and then the outermost allowance.
- Use that wasn't allowed is still counted. At bedtime, it's also reported by `--week`.
- Minutes are spent in this order: usual, bonus, carried, and last a bonus that's good past bedtime. Where either of two bonuses would do, an ordinary one goes first, and then the one for the narrower activity.
- A minute that a bonus pays for is paid in the allowances around it, even if another device is on too. That other activity still draws on its own allowances, and the bonus doesn't make it allowed.
- Bonus minutes aren't carried, and nor are Saturday's leftovers. Carried minutes end with Sunday.
- Each allowance carries for itself, so carried minutes for games still need room in the daily total.
- A day with nothing in the log is a day of no use, so its leftovers are carried.
- The rules have no history. Changing one recounts the whole week, so a bonus also pays for any minutes that went over earlier on its day.
- An activity with no allowance of its own has only those around it. A child with no school dates has only days off.
- Without `school_night_bedtime`, `bedtime` holds every night. Without `bedtime`, other nights have none.
- A bedtime has to include `day_starts`, and free hours can't cross it.
- A bedtime or other rule at a time that the clocks skip takes effect at the jump, and at a time that they repeat, the first time. In the log or `--at`, such a time is refused unless it has an offset.
- Names match in any case. An unknown child, activity or field of the rules is refused, and one bad row refuses the whole log. The `device` column and any extra ones are ignored.
- Whoever can edit the rules file is trusted to speak for the parent that it names.
- The time that's asked about has to be in the years 1 to 9998.
