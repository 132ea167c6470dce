# Notes

README.md explains the words that are used here.

## Rules that always hold
1. Nobody is booked beyond their daily limit for wrists, shoulders or back.
2. When two people claim the same turn, just one gets it, and the other is told.
3. Only a turn that a supervisor marks as worked renews a qualification, and it can't be marked before it starts. Taking a mark back takes its renewal back. Until a qualification has lapsed, nothing else makes it last longer, even if it's withdrawn in between, and no absence or closed day changes its last day.
4. Nobody is booked at a station unless they're qualified for it on that day.
5. On a day's board, nobody is at two stations at once, or at the same one on both sides of a break, even if that leaves a turn open.
6. A turn counts for its station's ratings at the start of its round, whenever it's entered.
7. Nobody is told of someone's light duty but that person and the supervisors.
8. A turn that's ruled out is never upcoming, and is never claimed, booked, entered late, suggested or marked as worked.
9. A change of setup leaves started and worked turns alone, and reopens only those that no longer fit and that the supervisor was asked about.
10. Only a new schedule changes a day's rounds, and they never overlap, in any time zone or on any date.
11. Today never goes back from a day on which a turn has started, and every shift that isn't over has the latest limits and light duty.
12. Everything that the day's plan suggests can be booked together, and it never moves a booked turn.
13. Looking at who could cover a turn changes nothing, and an operator gets that list only for an upcoming turn of their own.
14. No invitation renames a person, and no withdrawal leaves their records behind, until a supervisor has been told and has agreed.

| Who | May see | May do |
|-|-|-|
| A visitor | The sign-in form | Sign in, accept an invitation, or reset their password |
| An operator | The board, the stations, the closed days, everyone's strain, qualifications and absences, their own light duty, and who could cover their own upcoming turns | Claim a turn for themselves, and give it back, until it starts |
| A supervisor | All that, and the suggestions, who could cover anyone's upcoming turn, everyone's light duty and their email addresses | Rate stations, set limits and rounds, close and open days, record qualifications and absences, book and unbook anyone, mark turns, and invite or disable operators |
| An admin | The same | The same, and give out roles |

## Other rules
### Strain
- A rating is from 0 to 10, and is for one turn, however long its round is. A limit is from 0 to 120, and may be reached exactly. Booked and worked turns count alike.
- New ratings apply to the turns that haven't started, and a started turn keeps those that it has. A turn that's entered late, or that new rounds move into the past, gets the ratings at its round's start, or the earliest that were kept if it's before those. The limits, the people offered and the strain shown all go by that.
- New limits apply from today, and so does setting, changing or ending light duty. Earlier days keep what they had, for good. Light duty only ever lowers a limit.
- Someone can be shown as over a limit that was lowered after their turns started. They then get no more turns that day.

### Rounds, and which day is today
- A new line's rounds are from 7:00 to 16:00. It runs on all seven weekdays, as does one that was saved before days could be closed.
- A line has one shift, of up to 12 rounds of up to 8 hours each, and up to 40 stations in use.
- A start or an end that the clocks skip counts as the moment when they jump, and a time that comes twice means the first. A round that's wholly skipped has no length, and its turns stay, to be marked or removed. The times shown stay as they were typed.
- New rounds or a new zone apply to each day on which no turn has started, and its turns keep their rounds' numbers. One that's moved into the past counts as started, and waits to be marked. The change is refused if another day's shift would overlap what's left of one that keeps its rounds.
- A shift belongs to the day on which it began, and is today until it ends, even after a change of rounds or zone. Such a change is refused if it would give an earlier day a round that isn't over, unless none of today's turns has started, or those that had were removed. Today then goes back, and nothing else takes it back.
- When today goes back, the limits and light duty that are in force go back with it. Everything else keeps its dates, so light duty that the earlier day had applies there, even if it has since been ended.

### Booking and marking
- Turns open 14 days ahead. A supervisor can enter one up to 7 days late, and can mark one, or take a mark back, at any time. They may mark their own. A turn that's marked as not worked is removed, which frees its place and its strain.
- "All worked" marks the rest of a round's turns that the screen shows, and no others. The supervisor's own marks and removals there don't stop it, even while they're being saved. Someone else's change to that round stops the first press.
- Before a change reopens turns, the supervisor is told how many, and the first three are named. If those turns have changed by the time that they agree, they're asked again. Undoing the change doesn't bring the turns back.
- A person's later turns are reopened first. Their own page lists those that they've lost, from today on.
- "Who could cover?" is the list that a supervisor gets for an open turn, as if the holder had given this one back. It leaves out the holder, and anyone who has left or isn't signed off for the station. It reserves nothing, tells nobody, and has no button to book. A supervisor's goes by each person's own limits, and all of an operator's by the line's.
- That list is refused for a turn that's open or has started. If the turn starts, is reopened or changes hands while the list is open, it says which in place of the names. They come back if the same person gets the turn again.

### Qualifications
- A qualification is good through its station's period, counted from the day of the sign-off or the worked turn, and not the day of the mark. A station's new period applies to later marks and sign-offs, and takes away no time that someone already has.
- One that has lapsed, or would have if it hadn't been withdrawn, can be signed off again for a whole period. Before that, recording it again gives no later last day than it had, and the supervisor is told if that's less than a whole period. An earlier date can shorten it, and the shorter last day is then the one that counts. Its worked turns keep their renewals if it's withdrawn and recorded again.
- The days that it has left count to its last chance, which the plan treats as its last day. It's about to lapse when that's 7 days off or fewer, or has passed. Where the two days differ, the qualifications page and the person's page give both, and say when no chance is left.
- It's favored for the turns in those last days that would give it a later last chance, and only those are pointed out as saving it. That ends once one of them is booked and isn't ruled out. A turn that's booked more than 7 days before the last chance ends it only once it's marked. Otherwise, suggestions favor whoever would be least near a limit.

### Absences and closed days
- An absence runs from a first day through a last day, and may begin or end at a round that the day has. If the rounds change, it keeps those numbers, and whole days stay whole. Absences may overlap, and one that ends before it begins is refused. No reason is kept.
- A day's board shows who is away for any of its rounds, and when. Someone who has left is shown only on past days. A person's page lists all their absences, latest first.
- On saving an absence, the supervisor is told which of that person's qualifications have their last day within it, even if it takes only part of that day.
- The line runs on at least one weekday, and a change of weekdays applies from tomorrow. Closing or opening a single date overrides its weekday until that's undone. The board and the week show which days are closed.
- A newly entered date, for an absence or a single date, is from 7 days back to 365 ahead. An older absence can still be removed, or changed at its other end, and an older single date can be undone.
- Whoever tries for a turn that's ruled out is told why. Ruling out an upcoming turn reopens it. A started one stays, with its strain, and is flagged. It can be removed, and marking its whole round skips it. A change that would rule out a turn that's marked as worked is refused, and names it.

### People
- Someone can be signed off and booked before they accept their invitation. People who leave and stations that are retired stay on past boards.
- Inviting an address that's still invited sends a new link, at once if the name is exactly the same. Otherwise the supervisor is told whose it is, that going on renames that person and keeps their records, and to withdraw that invitation first for someone else. Nothing is saved or mailed until they agree.
- A supervisor is asked before withdrawing the invitation of anyone who has a qualification, light duty, an absence or a turn. Past and lapsed ones count, and a withdrawn qualification doesn't. They're told which, with any present light duty's limits, today's strain if there's a turn today, and that a new invitation starts without them. The same question covers any turns to reopen. It's asked again if the records have changed, or if there are still turns to reopen and they've changed.
