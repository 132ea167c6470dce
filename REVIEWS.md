# Reviews

## 2027-01-08, at 0724ff3
I found three small bugs. None loses data, shows anyone what isn't theirs, or books anyone over a limit.

### What I tried
- **On the built server:** a stranger, a coworker asking for someone else's cover list, racing claims, a repeated call, a kill and a restart, and data from the first build that saved any. With 250 people, 40 stations and 12 rounds, the board took at most 0.2 s and a cover list 0.07 s.
- **In Chromium, at desktop and phone widths:** double clicks and taps, two supervisors changing the same absence or turn, changing earlier entries, markup and long words in names, and the calendar's ends.
- **In scenes:** a cover list that's open through a restart, a board left open overnight, a clock change, changes of zone, and marks that are taken back.

Unless it says otherwise, a case below starts from src/sample.tests, just after 9:00 on March 1.

### Bugs, worst first
**1. On the night that the clocks go forward, a round runs on into the next, and an operator is sent to the wrong station.**
- Input: the zone is America/New_York, with rounds 22:00–00:15, 00:30–02:30 and 03:00–05:00. On March 13, 2027, Ann has Pack in round 2 and Press in round 3. She looks at 3:10 by the factory's clock on March 14 (07:10 UTC).
- Right answer: round 2 is over, and she's at Press. It's past 2:30 and 3:00, and rule 6 of NOTES.md says that nobody is at two stations at once.
- What it did: the board shows "Now" on both rounds 2 and 3. My turns says "Now: Pack, 12:30 AM – 2:30 AM" and "Next: No turn".

**2. "All worked" is refused after the supervisor has marked one turn of that round.**
- Input: Ann has Press and Bo has Weld in round 1. On To mark, Sam presses "Worked" for Ann, waits a few seconds, and presses "All worked". Nobody else does anything.
- Right answer: Bo's turn is marked, since the only change was Sam's own. It does work after "Not worked".
- What it did: Bo's turn stays unmarked, and Sam is told "That wasn't saved, because this has changed since you opened it." A second press works.

**3. An absence can be moved to a round that its new day doesn't have.**
- Input: record that Cy is away on one day, from round 4. Cut the line to three rounds. Change both of the absence's dates to another day, and leave the 4.
- Right answer: it's refused, as a new absence with the same values is ("Jan 16 has no round 4."). NOTES.md says that an absence begins "at a round that the day has".
- What it did: it's saved without a word, and that day's board shows nobody as away.

### For the owner to decide
Each of these looks deliberate. I tried it, and it could hurt someone.
- **A slip in the time zone spoils the rest of the day, with no warning.** Ann has Press at 14:00. Sam saves Asia/Tokyo, and at once saves UTC again. The board still says 2:00 PM, but every round counts as over. Bo's claim for round 4 is refused as started, and Ann's turn can be marked as worked five hours early. Should a change that starts booked turns ask first?
- **Work that broke a limit can't be entered, so more is allowed on top of it.** Ann has Press in rounds 2 and 4, and stood in at Weld in round 1. That entry is refused, since her wrists would reach 23. Unless Sam takes her off a later turn, she keeps both and is shown at 16 of 20.
- **A supervisor agrees to reopen turns that aren't named.** An absence that takes eight turns names three, "and 5 more". NOTES.md says that they're told which.
- **An operator's cover list can lead them to give up a turn for nothing.** With light duty of 5 for wrists, Bo was first on Ann's list for Press. She gave it back, and his claim was refused. The list doesn't hint that this can happen.
- **The plan can let a qualification lapse that could be saved.** There are two rounds, and it's the last day for Ann at Press, Bo at Weld and Pack, and Cy at Press and Weld. All five fit if Bo's two turns are swapped, but the plan leaves out Cy at Weld. It missed such a fit on 3 of 120 small random boards.
- **Withdrawing a qualification by mistake can cost a renewal.** Bo's Press ends on March 4, and he works it on March 3. On March 4 it's withdrawn, and recorded again with the date that the form suggests. Marking the turn then renews nothing, and it still ends that day.
- **A sign-off that was dated too early can't be put right.** One dated February 3 in place of March 3 still ends on March 5 after it's withdrawn and recorded again.
- **Nothing asks for rest between two days' boards.** With a shift from 16:30 to 16:29, Ann could claim Press on both sides of its one free minute, and 30 points for her wrists in four rounds running.
