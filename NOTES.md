# Notes

## Open questions
SPEC.md is a brief, so these were decided without the owner.

- **When does a day end?** At 04:00 unless the family says otherwise, so that midnight doesn't hand out a fresh allowance or cut a late film short.
- **What does a bonus add to?** A bonus for games pays for games and for the allowances around games, and no other activity can spend it. A bonus for all screen time doesn't lift the limit on games.
- **What does a parent's word at bedtime allow?** Only that bonus's minutes, for that bonus's activity. It doesn't move bedtime.
- **Do free hours beat bedtime?** No.
- **Is going over punished?** No. It's counted and shown, but never taken from another day.
- **Who is family?** The parents, the children and the listed relatives. Any other call is ordinary screen time.

## What must always hold
1. A minute on two devices counts once toward my daily total, and once toward each other allowance that it falls under.
2. I can always call my family, and it never costs me a minute.
3. Bonus minutes don't get me past bedtime unless a parent says so, and then only for as long as they last.
4. A carried minute is one that I really left unused this week, within the limits, and I can spend it only once, at the weekend.
5. If I'm told that I may go on, doing so never puts me over an allowance.
6. I'm never stopped without a true reason, and the time that I'm told is the time that I'm stopped.
