# Station Rotation

A rotation board for one assembly line. It spreads the strain on wrists, shoulders and back across the day, and keeps operators' qualifications from lapsing.

- **Operators** claim turns on a live board, see their strain against the limits, and are pointed to the turn that would save a qualification. Before giving a turn back, they can open its "Who could cover?" list from the board or their own page, as a supervisor can for anyone's.
- **Supervisors** rate the stations, set the limits and record who is qualified. They fill a day from suggestions, mark what was worked, and can put someone on light duty, with lower limits that coworkers can't see. They record absences on a person's page, and close days under Days.

A turn is *ruled out* if its day is closed or its person is away. A qualification keeps running meanwhile, so warnings and suggestions count to its *last chance*, the last of its days on which that person is at work.

NOTES.md has the rules, and any questions that are still open.

## What it doesn't do
- **It doesn't suit a line where people work straight on from one day's board into the next.** Each day is judged alone, so they could stay at one station, and take two days' strain without a pause.
- **A sign-off's date that was typed too early can't be corrected to give more time.** Withdrawing it and recording it again gives no later last day. Only a worked turn does, or a new sign-off once that day has passed.
- **An email address can't be edited.** A mistyped one is corrected by withdrawing the invitation and sending a new one, which starts without that person's qualifications, light duty, absences and turns. The supervisor is told what stays behind, and has to enter it again. Turns that have started stay on the board under the old invitation, so their strain doesn't count toward the new one's limits.
- **The day's plan doesn't try every arrangement.** It leaves a qualification that's on its last chance without a turn only if none would fit, even after dropping the suggestions that save no such qualification, and moving any one of the others to another round. So it can miss one that would take two moves, and it never moves a booked turn. It can also leave open a turn that another plan would fill.
- **An operator's "Who could cover?" list doesn't know about light duty,** since coworkers aren't told of that. So it can offer someone whose claim is then refused. A supervisor's list does know.
- **It can't recall what an older build didn't keep.** A qualification that such a build withdrew is signed off for a whole period, and a station's earliest known ratings stand for all the time before them.
- **It doesn't move the rounds of a day that an older build saved.** On such a day, a time that the clocks skip still counts as up to an hour after they jump, though a round is shown as over once a later one starts. Changing the rounds, and changing them back, puts that right for any day whose work hasn't begun.

## Starting it
It's written in Stet. Its tests and `stet run --watch` need Node 22.15 or later, and the tests need Chromium and Python 3 too.

    stet build
    ADMIN_EMAIL=you@example.com ADMIN_PASSWORD=a-long-password tmp/main

Open http://127.0.0.1:8080, sign in with those, and follow "Set up your line". Everyone else joins by invitation. Until mail is set up, each invitation's link is printed in the terminal. Admins give out roles, and can demote or disable each other.

    stet run --watch                  # serves it on port 8081, and shows each change that you save
    stet prove --thorough             # proves the claims
    stet test --thorough --scripts    # runs every test
    stet accept                       # records the saved types, after they change

## What's proved
These are proved of every change that the server can make, and checked again as each is saved (src/rules.stet). *Setup* is the crew, stations, limits, light duty, sign-offs, rounds, absences and closed days. A turn is *upcoming* until its round starts, and is *reopened* when a change elsewhere takes it from its person.

- No booking or new rating takes anyone over a daily limit, and a new limit leaves no upcoming turn over it.
- An upcoming turn counts for its station's present ratings, and a late entry for those at its round's start. If a turn's round is moved, it gets the ratings of the new start. A turn that has started keeps its ratings, and a station's past ratings never change.
- A turn has one person, and only an open turn is booked. On a day's board, nobody is at two stations in one round, or at one for two rounds in a row.
- Only someone who is qualified on the day is booked. Every upcoming turn is still qualified after a sign-off is withdrawn or replaced, or a mark is taken back.
- A turn that's ruled out is never booked, entered late or marked as worked. A new or changed absence, and a change of weekdays or of a single date, leave no upcoming turn ruled out, and rule out none that's marked as worked.
- No change to absences or closed days touches a sign-off or a worked turn, which are all that a qualification's last day comes from.
- Only a supervisor marks a turn as worked, and only once it has started. The mark renews for exactly the station's period if the person was qualified that day, and otherwise not at all.
- A current qualification can't be signed off again without being withdrawn. If it's withdrawn, a new sign-off adds no time unless the old one would have lapsed by then.
- A change of setup leaves started and worked turns as they were, and their day's rounds too. Only a new schedule changes any day's rounds. No change removes a turn that has started and is marked as worked.
- A change of setup, or taking a mark back, reopens a turn only if it no longer fits. That means that its station, person, round or qualification has gone, it's ruled out, or it would pass a limit on top of that person's earlier turns. Each is recorded as a turn that they lost.
- An operator can only claim or give back their own upcoming turns. They can't change the setup or a day's rounds. They can clear the record of a lost turn only if it's theirs and they claim it again.

Each of these is proved of the function that decides it. What that function is given, and how the page shows its answer, are only tested.

- A line's limits begin at 20. New ones apply from today on, and earlier days keep theirs. Light duty gives the lower of each two limits, on its own days alone. Beginning or ending it leaves earlier days as they were.
- A station's first ratings also count for all the time before it was added. New ones apply only after they're saved.
- In the rules above, a turn is ruled out exactly when its day is closed, or its round is between the ends of one of that person's absences. A single date overrides its weekday. A new line runs on all seven weekdays, and a change of weekdays leaves earlier days as they were.
- A last chance is the latest day, from the sign-off through the last day, on which the line is open and the person isn't away for every round. There's none only if there's no such day.
- A turn counts as saving a qualification exactly when the person is qualified that day, their last chance is from 0 to 7 days off, and renewing would add a day on which they're at work.
- In the rules above, someone is qualified on a day exactly when they were signed off by then, and that sign-off or a turn of theirs there that's marked as worked lasts through it.
- Only a worked turn takes a qualification's last day past its sign-off's. Every worked turn's renewal is counted.\*
- A day accepts a turn exactly when it clashes with none and fits all three limits. A claim that breaks no rule is accepted,\* and an accepted claim is on the board.
- When marks are saved, they go on the turns that the supervisor chose, apart from any that are ruled out, and on no others.
- A change that would reopen turns is saved only with the supervisor's agreement. What they're told, which is the number of turns and just the first three, is only tested. So is that they're asked again if those turns have changed.
- An invitation changes nobody's name without the supervisor's agreement to that very change. A withdrawal is saved only with their agreement to its warning, if the person has a qualification, light duty, an absence or a turn, and there's a warning exactly then. No other code invites or withdraws. What the two questions say is only tested, and so is that nothing is mailed until they agree.
- A round is shown as under way exactly between its start and its end, unless a later one of that day has started. So a day never has two rounds under way.
- The ranking for an open turn lists exactly those who could take it. First come those whose qualification it would save, with the nearest last chance first. Someone who already has a turn there that day, which isn't ruled out, gets no such favor.
- When a coworker's limits are looked up for an operator, the answer is the line's limits and no light duty (src/access.stet). Only that lookup and the rules can read a light duty. That no reply gives one away by other means is only tested.
- A turn's holder and the supervisors get its "Who could cover?" list while it's upcoming, and nobody gets it otherwise. It never lists the holder, or anyone who has left or isn't signed off for the station. An operator's list has the line's limits in its bars. Looking at it changes nothing. Which coworkers it offers, and in what order, is only tested.

Where the proofs stop:
- They show that no wrong change is saved. That a right one goes through is proved only of claiming a turn. For the rest, such as marks, sign-offs and giving a turn back, it's only tested.
- *Started* goes by the times that are saved for that day. New rounds or a new time zone can move those into the past, and a turn can then be marked before anyone has worked it.
- The two with a \* suppose that the store's index of renewals is in order, which the prover can't show.
- They take on trust Stet's store, who is signed in, which day is today, which weekday a date is, when a round starts and ends, and which days may still have a turn to come.
- They cover this build's changes, and not rows that another build saved. Only the rule against clashes is checked on those, at a start.
- They say nothing of a call that panics, which saves nothing.

## What's checked as it runs
- After each mark that renews, the last day that's shown for that qualification is no earlier than the renewal's. Otherwise nothing is saved.
- No change takes today back, except for a new schedule on a day with no started turn.

## What's only tested
- The index's order, the clock and the time zones. src/schedule.tests lays rounds across two clock changes in every zone that has them, and checks each start and end, and that none overlap.
- That after a change of rounds or time zone, every shift that isn't over has the latest limits and light duty, and none overlaps another from then on. The same tests say which changes are refused, and which day is then today (src/changeover.tests).
- That a retired station, a person who has left and a round that was dropped keep no upcoming turn.
- That the other routes save what they're asked to, and that replies show what's saved. src/model.tests compares bookings, marks, ratings, limits, light duty, sign-offs, absences, closed days and last chances with a plain model, on generated steps.
- That new weekdays begin tomorrow, which dates and rounds may be entered, and what the supervisor is told on saving an absence.
- That a qualification that's recorded again gets all the time that it may, and what the supervisor is told if it's cut short.
- What ranking is given, such as the ratings of a round that has started, who is away, their last chances and who already has a turn to renew with on another day, and its order among people who are equally near a lapse.
- The plan for a whole day. On generated boards, src/ranking.tests books all of it, and tries every single move for each last-chance qualification that it leaves out.
- That "Who could cover?" lists everyone else, in the order and with the strain, days left and reasons of an open turn's list. The model checks it for a crew of two, and test/largest_line.py compares it with the list for the reopened turn.
- Who may see what, including that light duty changes nothing else in an operator's "Who could cover?" list. A test compares a coworker's replies with someone's light duty and without it. A coworker can still see that turns were reopened.
- Races, lost replies, crashes and restarts, and all that the page shows or sends, such as which turns "All worked" marks.

## Reading the code
src/ is the server. Start with day.stet, state.stet and rules.stet, and then access.stet, which says who may do what. ranking.stet makes the suggestions, cover.stet asks for those of a booked turn, and reopening.stet mends the board after a change. people.stet invites and withdraws people, and records.stet says what a withdrawal leaves behind. attendance.stet has what absences and closed days are, and absences.stet and closed_days.stet change them. Each *_spec.stet has the definitions that claims use. site/ is the page, and share/ is what both use. src/sample.tests sets up the line that most tests start from.

The page uses Stet's look, data tables, dialogs, menus, toasts, tooltips, combobox, avatars and icons. It leaves these out:
- extra/sortable, since a turn is a fixed place that the server has to agree to, and not a position in a list.
- Tabs, since each day is a link with an address of its own.
- Shortcuts, since a factory floor mostly uses touch screens.
- MultiSelect, since each qualification needs a date of its own, and seven weekdays are quicker to tick as checkboxes.

## Putting it online
Stet's pages are experimental, and `stet doc KNOWN.pages` lists their known bugs.

For a hosting service, run `stet release --verify --target x86_64-linux-gnu` and then `stet deploy docker`, which adds a Dockerfile and out/backup. Ship everything in out/, and give it these settings. `stet doc DEPLOY BACKUPS` has the rest.
- HOST=0.0.0.0 serves other machines, and PORT is 8080 by default. HOSTS lists the names that people call it by, separated by commas, such as notes.example.com or a router's nas.lan or nas.fritz.box. The server refuses any other, apart from an address or a local name such as localhost.
- STET_BEHIND_PROXY=https says that a proxy in front of it handles TLS. With no proxy, as on a local network, set it to `none`. Passwords and cookies then travel unencrypted.
- DATA is the folder that it saves in, which has to be on a disk that lasts. After the first start, set DATA_THERE=1, so that it won't start empty if that disk is missing. Back it up with `out/backup --from FOLDER --to NEW_FOLDER`, and never with cp.
- ADMIN_EMAIL and ADMIN_PASSWORD add an admin. Use an address that's yours, since its mail can reset the password. If no admin can sign in, a new address adds another.
- SMTP is the mail relay's HOST:PORT, and SMTP_LOGIN is user:password@HOST if it needs a login. MAIL_FROM is the sender's address, and SITE_URL is where a mail's links lead.
