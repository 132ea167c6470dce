# Notes

## Open questions
- If light duty is ended, and a new schedule then takes today back to a day that had it, should it apply there? It does for now, since what's saved can't tell that from light duty that ran through that day, and the lower limit is the safer one.

## Rules that always hold
A *round* is the time between two breaks. A *turn* is one station for one round of one day. It's *ruled out* if its day is closed, or its person is away for that round. A qualification's *last chance* is the latest day, up to its last day, on which the line is open and the person isn't away for every round.

1. Nobody is booked beyond their daily limit for wrists, shoulders or back.
2. When two people claim the same turn, just one gets it, and the other is told.
3. Only a turn that a supervisor marks as worked renews a qualification. Claiming one doesn't, and taking a mark back takes its renewal back. Until a qualification has lapsed, nothing else makes it last longer, even if it's withdrawn in between.
4. A turn can't be marked as worked before it starts.
5. Nobody is booked at a station unless they're qualified for it on that day.
6. On a day's board, nobody is at two stations at once, or at the same one on both sides of a break.
7. Nobody is told of someone's light duty but that person and the supervisors.
8. A turn counts for its station's ratings at the start of its round, whenever it's entered.
9. A change of setup leaves started and worked turns alone, and reopens only those that no longer fit and that the supervisor was asked about.
10. Only a new schedule changes a day's rounds.
11. Everything that the day's plan suggests can be booked together, and it never moves a booked turn.
12. Nobody has an upcoming turn, is entered late, or is marked as having worked, in a round when they're away or the line is closed.
13. No absence or closed day changes a qualification's last day.
14. Where there are no absences or closed days, a last chance is the last day, and no turn is ruled out.
15. Looking at who could cover a turn changes nothing, and the turn stays with its holder.
16. An operator gets that list only for an upcoming turn of their own.
17. No invitation renames a person, and no withdrawal leaves their records behind, until a supervisor has been told and has agreed.
18. Today never goes back from a day whose work has begun, and every shift that isn't over has the latest limits and light duty.
19. A day's rounds never overlap, in any time zone or on any date.

| Who | May see | May do |
|-|-|-|
| A visitor | The sign-in form | Sign in, accept an invitation, or reset their password |
| An operator | The board, the stations, the closed days, everyone's strain, qualifications and absences, their own light duty, and who could cover their own upcoming turns | Claim a turn for themselves, and give it back, until it starts |
| A supervisor | All that, and the suggestions, who could cover anyone's upcoming turn, everyone's light duty and their email addresses | Rate stations, set limits and rounds, close and open days, record qualifications and absences, book and unbook anyone, mark turns, and invite or disable operators |
| An admin | The same | The same, and give out roles |

## Other rules
- A rating is from 0 to 10, and a limit from 0 to 120. A limit may be reached exactly. Booked and worked turns count alike. A rating is for one turn, however long its round is.
- Each day is judged alone, so no rest is asked for between one day's board and the next.
- Changing stations at each break is a rule, even if that leaves a turn open.
- A new line has limits of 20, four rounds from 7:00 to 16:00, and UTC for its zone. It runs on all seven weekdays, as does one that was saved before days could be closed.
- A line has one shift, of up to 12 rounds of up to 8 hours each, and up to 40 stations in use. A night shift belongs to the day on which it began.
- A start or an end that the clocks skip counts as the moment when they jump, and a time that comes twice means the first. A round that's wholly skipped has no length, and its turns stay, to be marked or removed. The times shown stay as they were typed.
- Turns open 14 days ahead. A supervisor can enter one up to 7 days late, and can mark one, or take a mark back, at any time. They may mark their own.
- Work that broke a rule can't be entered afterward. A late entry has to fit like any other booking.
- A booked turn that new rounds move into the past counts as started, and waits to be marked. It gets the ratings of its new start, even if the station has been rated anew since. If those take its operator over a limit, the supervisor is asked to reopen what no longer fits.
- For a late entry, the limits, the people offered and the strain shown all go by the ratings at its round's start. A round from before the earliest ratings that were kept gets those earliest ones. A saved turn that has started keeps the ratings that it has.
- "All worked" marks the rest of a round's turns that the screen shows, and no others. The supervisor's own marks and removals there don't stop it, even while they're being saved. Someone else's change to that round stops the first press.
- A turn that's marked as not worked is removed, which frees its place and its strain.
- A qualification is good through its station's period, counted from the day of the sign-off or the worked turn, and not the day of the mark. So a late mark can bring back one that showed as lapsed.
- A station's new period applies to later marks and sign-offs, and takes away no time that someone already has. Worked turns still count if a qualification is withdrawn and then recorded again.
- A turn renews nothing if it's marked while the qualification is withdrawn, or was worked before the date of the new sign-off. For it to count, the supervisor dates the sign-off on or before the turn's day, and marks the turn afterward.
- A qualification that has lapsed, or would have if it hadn't been withdrawn, can be signed off again for a whole period, as after retraining. Before that, recording it again gives no later last day than it had, and the supervisor is told if that's less than a whole period. An earlier date can shorten it, and the shorter last day is then the one that counts.
- The days that a qualification has left count to its last chance, which the plan treats as its last day. It's about to lapse when that's 7 days off or fewer, and still counts as that once no chance is left.
- A qualification is favored for the turns in those last days that would give it a later last chance, until one of those is booked and isn't ruled out. Only those are pointed out as saving it. After that, suggestions favor whoever would be least near a limit.
- A turn that's booked more than 7 days before a last chance doesn't stop that qualification from being favored until it's marked, even if it would give a later last chance.
- Where a last chance isn't the last day, the qualifications page and the person's page give both. Once it has passed, they say that none is left.
- New limits apply from today, and new ratings to the turns that haven't started. New rounds apply to each day on which no turn has started when they're saved, and its turns keep their rounds' numbers. They're refused if another day's shift would overlap what's left of one that has begun.
- A shift that has begun is today until it ends, even after a change of time zone or rounds, and today doesn't go back from it afterward. Once one of today's turns has started, such a change is refused if it would give an earlier day a new round that isn't over.
- From a day with no started turn, such a change can take today back, and the limits and light duty that are in force go back with it. Light duty that has ended, a sign-off, an absence and a change of weekdays keep the dates that they were given. Removing a day's only started turn allows that again, but doesn't take today back by itself.
- If a limit is lowered or a rating raised, the supervisor is told which upcoming turns would no longer fit, and it's saved only if they agree to reopen those. Turns that have started stay, so someone can be shown as over a limit that was lowered at noon. They then get no more turns that day.
- If the turns to reopen have changed by the time that a supervisor agrees, they're asked again.
- When turns have to be reopened, a person's later ones go first. Their own page lists those that they've lost, from today on.
- Light duty only ever lowers a limit. Setting, changing or ending it applies from today, and earlier days keep theirs. Past light duty is kept for good. Coworkers aren't told of it, but may see that turns were reopened.
- Someone can be signed off and booked before they accept their invitation. People who leave and stations that are retired stay on past boards.
- Inviting an address that's still invited sends a new link, at once if the name is exactly the same. Otherwise the supervisor is told whose it is, that going on renames that person and keeps their records, and to withdraw that invitation first for someone else. Nothing is saved or mailed until they agree.
- A supervisor is asked before withdrawing the invitation of anyone who has a qualification, light duty, an absence or a turn. Past and lapsed ones count, and a withdrawn qualification doesn't. They're told which, with any present light duty's limits, today's strain if there's a turn today, and that a new invitation starts without them. The same question covers any turns to reopen, and is asked again if any of it has changed.
- An absence runs from a first day through a last day, and may begin or end at a round that the day has. If the rounds change, it keeps those numbers, and whole days stay whole. Absences may overlap, and one that ends before it begins is refused. No reason is kept.
- A day's board shows who is away for any of its rounds, and when. Someone who has left is shown only on past days. A person's page lists all their absences, latest first.
- On saving an absence, the supervisor is told which of that person's qualifications have their last day within it, even if it takes only part of that day.
- The line runs on at least one weekday, and a change of weekdays applies from tomorrow. Closing or opening a single date overrides its weekday until that's undone. The board and the week show which days are closed.
- A newly entered date, for an absence or a single date, is from 7 days back to 365 ahead. An older absence can still be removed, or changed at its other end, and an older single date can be undone.
- A turn that's ruled out can't be claimed, booked, entered late or suggested, and whoever tries is told why.
- Ruling out upcoming turns reopens them once the supervisor agrees, and undoing the change doesn't bring them back. A change that would rule out a turn that's marked as worked is refused, and names it.
- A turn that has started and isn't marked stays when it's ruled out, with its strain, and is flagged. It can be removed, but not marked as worked, and marking its whole round skips it.
- "Who could cover?" is the list that a supervisor gets for an open turn, as if the holder had given this one back. It leaves out the holder, and anyone who has left or isn't signed off for the station. It reserves nothing, tells nobody, and has no button to book.
- An operator's list goes by the line's limits for everyone, in who is offered, their order, their bars and the reasons, because of rule 7. So it can offer a coworker on light duty whose claim is then refused. A supervisor's list goes by each person's own limits.
- The list is refused for a turn that's open or has started. If the turn starts, is reopened or changes hands while the list is open, it says which in place of the names. They come back if the same person gets the turn again.
