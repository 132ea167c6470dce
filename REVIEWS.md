# Reviews

## 2027-01-08, at 0724ff3
I found three small bugs. None loses data, shows anyone what isn't theirs, or books anyone over a limit.

### What I tried
- **On the built server:** a stranger, a coworker asking for someone else's cover list, racing claims, a repeated call, a kill and a restart, and data from the first build that saved any. With 250 people, 40 stations and 12 rounds, the board took at most 0.2 s and a cover list 0.07 s.
- **In Chromium, at desktop and phone widths:** double clicks and taps, two supervisors changing the same absence or turn, changing earlier entries, markup and long words in names, and the calendar's ends.
- **In scenes:** a cover list that's open through a restart, a board left open overnight, a clock change, changes of zone, and marks that are taken back.

Unless it says otherwise, a case below starts from src/sample.tests, just after 9:00 on March 1.

### Bugs, worst first
**1. On the night that the clocks go forward, a round runs on into the next, and an operator is sent to the wrong station.**
- Input: the zone is America/New_York, with rounds 22:00–00:15, 00:30–02:30 and 03:00–05:00. On March 13, 2027, Ann has Pack in round 2 and Press in round 3. She looks at 3:10 by the factory's clock on March 14 (07:10 UTC).
- Right answer: round 2 is over, and she's at Press. It's past 2:30 and 3:00, and rule 6 of NOTES.md says that nobody is at two stations at once.
- What it did: the board shows "Now" on both rounds 2 and 3. My turns says "Now: Pack, 12:30 AM – 2:30 AM" and "Next: No turn".

**2. "All worked" is refused after the supervisor has marked one turn of that round.**
- Input: Ann has Press and Bo has Weld in round 1. On To mark, Sam presses "Worked" for Ann, waits a few seconds, and presses "All worked". Nobody else does anything.
- Right answer: Bo's turn is marked, since the only change was Sam's own. It does work after "Not worked".
- What it did: Bo's turn stays unmarked, and Sam is told "That wasn't saved, because this has changed since you opened it." A second press works.

**3. An absence can be moved to a round that its new day doesn't have.**
- Input: record that Cy is away on one day, from round 4. Cut the line to three rounds. Change both of the absence's dates to another day, and leave the 4.
- Right answer: it's refused, as a new absence with the same values is ("Jan 16 has no round 4."). NOTES.md says that an absence begins "at a round that the day has".
- What it did: it's saved without a word, and that day's board shows nobody as away.

### For the owner to decide
Each of these looks deliberate. I tried it, and it could hurt someone.
- **A slip in the time zone spoils the rest of the day, with no warning.** Ann has Press at 14:00. Sam saves Asia/Tokyo, and at once saves UTC again. The board still says 2:00 PM, but every round counts as over. Bo's claim for round 4 is refused as started, and Ann's turn can be marked as worked five hours early. Should a change that starts booked turns ask first?
- **Work that broke a limit can't be entered, so more is allowed on top of it.** Ann has Press in rounds 2 and 4, and stood in at Weld in round 1. That entry is refused, since her wrists would reach 23. Unless Sam takes her off a later turn, she keeps both and is shown at 16 of 20.
- **A supervisor agrees to reopen turns that aren't named.** An absence that takes eight turns names three, "and 5 more". NOTES.md says that they're told which.
- **An operator's cover list can lead them to give up a turn for nothing.** With light duty of 5 for wrists, Bo was first on Ann's list for Press. She gave it back, and his claim was refused. The list doesn't hint that this can happen.
- **The plan can let a qualification lapse that could be saved.** There are two rounds, and it's the last day for Ann at Press, Bo at Weld and Pack, and Cy at Press and Weld. All five fit if Bo's two turns are swapped, but the plan leaves out Cy at Weld. It missed such a fit on 3 of 120 small random boards.
- **Withdrawing a qualification by mistake can cost a renewal.** Bo's Press ends on March 4, and he works it on March 3. On March 4 it's withdrawn, and recorded again with the date that the form suggests. Marking the turn then renews nothing, and it still ends that day.
- **A sign-off that was dated too early can't be put right.** One dated February 3 in place of March 3 still ends on March 5 after it's withdrawn and recorded again.
- **Nothing asks for rest between two days' boards.** With a shift from 16:30 to 16:29, Ann could claim Press on both sides of its one free minute, and 30 points for her wrists in four rounds running.

## 2027-01-08, a second review, at 366e910
I looked where the first review didn't, and found four more small bugs. None loses data, shows anyone what isn't theirs, or books anyone over a limit. The code hasn't changed since the first review, so its three are still open.

### What I tried
- **On the built server:** two admins demoting each other at once, inviting or withdrawing an address that's taken or outranks you, and data that's cut short, reached by a link or opened by two servers. With 250 people on their last day at all 40 stations, the board took at most 0.4 s.
- **In scenes:** 200 days of booking and marking the plan, in which nothing lapsed and the board was hardly slower. I also tried changes of rounds during a shift, a lapse followed by a late mark or a late entry, and marks in another order.
- **On the page:** a shared browser (Back after signing out, two tabs, and someone else signing in over an ended session), a supervisor who is demoted with light duty on screen, lost and late replies, other device zones and languages, 1,480 turns to mark, tablet widths, and random steps on eight screens.

A case starts from src/sample.tests, just after 9:00 on March 1, as above.

### Bugs, worst first
**1. New rounds or a new zone can make yesterday "today" in the middle of a shift, and an operator is shown the wrong strain.**
- Input: the rounds are 6:00–8:00, 8:15–10:15 and 10:45–12:45. Ann has Pack in round 3 of March 1, and Press and Weld in rounds 1 and 2 of March 2. At 6:15 on March 2, while she's at Press, Sam changes the rounds to 23:00–3:00 and 3:30–7:00.
- Right answer: it's still March 2, and her strain today is 15, 12, 3. NOTES.md says that "a shift that has begun is today until it ends, even after a change of time zone or rounds".
- What it did: until 7:00, the board opens on Monday, March 1, with no round as "Now". Her "Strain today" is Monday's 1, 2, 6. Light duty that Sam gives Bo in that time applies to March 1 too, and stays there.
- A zone does the same. With the usual rounds and Ann at Press in round 2, Sam saves Pacific/Honolulu at 9:20. The board opens on February 28, and her strain today is 0.

**2. After a new sign-off, work from the days of the old one can't be entered.**
- Input: Bo is qualified for Press through March 4, and stood in there in round 1 of March 3. On March 6, Sam signs him off again, dated that day, and then enters the turn.
- Right answer: it's entered, as it is if Sam does that first. Bo was qualified on March 3, and NOTES.md lets a turn be entered up to 7 days late.
- What it did: it's refused with "Not qualified for this station."

**3. A person's page says that a qualification needs a new sign-off, when it only needs a mark.**
- Input: Bo works Press in round 4 of March 4, its last day. He opens My turns at 6:00 on March 5, before Sam has marked it.
- Right answer: it shows as lapsed, but doesn't send him for a sign-off. NOTES.md says that a late mark brings it back, and marking it does give him April 3.
- What it did: "Its last day was Thu, Mar 4. It needs a new sign-off from a supervisor." Sam sees the same on Bo's page, and the turn isn't listed there.

**4. Rounds that fill the whole day are refused for a reason that's false.**
- Input: Sam saves the rounds 6:00–14:00, 14:00–22:00 and 22:00–6:00.
- Right answer: they're saved, or he's told that a shift has to be shorter than 24 hours. NOTES.md allows "up to 12 rounds of up to 8 hours each", and names no other bound.
- What it did: "Round 3 has to end after it starts, and within 8 hours." It does both.

### For the owner to decide
Each of these looks deliberate. I tried it, and it could hurt someone.
- **Correcting an invited person's address drops their light duty and qualifications.** Cy is invited at a mistyped address, signed off for Press, given a limit of 8 for wrists, and works Press in round 1. An address can't be edited, so Sam withdraws the invitation and invites Cy again. Nothing asks first, unless Cy has an upcoming turn. The new Cy has no light duty and no strain, and once signed off can be booked at Press in rounds 2 and 4. That's 24 points for one person's wrists.
- **Inviting a second person at an address that's still invited gives them the first one's records.** Sam invites Di at Cy's address. With no warning, Cy is renamed Di, who now has Cy's qualification, light duty and worked turn.
- **A rating that's typed too low can't be corrected for a round that has started.** Sam saves 0 for Press's wrists, and puts back the 8 five minutes into round 2. Ann's turn there counts 0 for good, even if it's removed and entered again. She can then claim Weld and Press, and is shown at 15 of 20 for a day of 23.
- **The order of marks can cost a renewal, with no word.** Bo's Press ends on March 4, and he works it on March 3 and, once that's marked, on March 10. Sam takes back the first mark, marks March 10, and then marks March 3 again. Both are worked, but his last day is April 2, and not April 9.
- **A.m. typed for p.m. in the last round passes for a night shift.** Round 4 is saved as 2:00–4:00 with no question, and its turns can't be marked until 2:00 the next morning.
- **Two people with the same name can't be told apart** on Qualifications, where sign-offs are given. Someone who has joined can't be renamed.
- **"No open turn fits in time" is shown beside an empty board,** if Ann is away from March 4 through April 30. Turns do fit, but none would give her a later last chance.

One blemish: on a tablet that's 800 or 820 pixels wide, a supervisor's account menu runs off the edge, and the page scrolls sideways.
