# Station Rotation

This is a rotation board for one assembly line. It spreads the strain on wrists, shoulders and back across the day, and keeps operators' qualifications from lapsing.

A day is divided by its breaks into *rounds*, and a *turn* is one station for one round. Operators claim turns on a live board, see their strain against the daily limits, and are pointed to the turn that would save a qualification. Before giving a turn back, they can look at who could cover it.

Supervisors rate the stations, set the limits, and *sign off* each person who is qualified. They fill a day from suggestions, and mark which turns were worked. They can also record absences, close days, and put someone on *light duty*, with lower limits that coworkers can't see.

## Trying it
The program is written in Stet. Build it, and start the server:

    stet build
    SMTP=log ADMIN_EMAIL=you@example.com ADMIN_PASSWORD=a-long-password tmp/main

Open http://127.0.0.1:8080, and sign in with that address and password. A new line has four rounds, limits of 20, and UTC for its time zone. A turn can be marked only once it has started, so this example fills in yesterday's board.

1. Under **Stations**, press **Add a station**. Enter the name Press, with 8 for wrists, 3 for shoulders and 1 for back, and press **Save**. Add Weld in the same way, with 7, 9 and 2.
2. Under **Qualifications**, press **Invite people**, and then **Invite someone**. Enter Ann and ann@example.com, and press **Invite**. Because of SMTP=log, her link is printed in the terminal, and not mailed. You can go on before she uses it.
3. Go back to **Qualifications**, and press the **+** in Ann's row under Press. Set **Trained on** to the day before the one that it suggests, and press **Sign off**. Do the same for Weld.
4. Under **Board**, choose the day before **Today** in the strip of days. On a Monday, press the left arrow first, and then choose Sunday.
5. Press **Unfilled** in Press's round 1, and then **Book** beside Ann. Book her for Weld's round 2 as well. Her wrists are now at 15 of 20.
6. Press **Unfilled** in Press's round 3. Ann is refused, and is listed under "Can't take it" with "Wrists would reach 23, and the daily limit is 20." Close that dialog.
7. Press Ann's turn in round 1, and then **Worked**. The board now says "2 of 8 turns filled, 1 marked as worked".

Once Ann has chosen a password by her link, she can sign in and claim turns for herself. Before real use, choose the factory's time zone and rounds under **Limits**.

## Words
- A turn is *upcoming* until its round starts. It's *reopened* when a change elsewhere takes it from its person.
- A turn is *ruled out* if its day is closed, or its person is away for that round.
- A qualification keeps running while someone is away, so warnings and suggestions count to its *last chance*. That's the last of its days on which the line is open and the person is there for some round.
- The *setup* is the crew, stations, limits, light duty, sign-offs, rounds, absences and closed days.

NOTES.md has the rules in full.

## What's proved
The three promises of SPEC.md are proved of every change that the server can make.

1. **Nobody is booked beyond a daily limit.** No booking or new rating takes anyone over one, light duty included, and a new limit leaves no upcoming turn over it.
2. **Only a turn that's marked as worked renews a qualification.** Only a supervisor can mark one, and only once it has started. A new sign-off adds no time until the old one would have lapsed.
3. **Two people never get the same turn.** A turn has one person, and only an open turn is booked.

So are these:
- Only someone who is qualified that day is booked, and a turn that's ruled out is never booked or marked.
- On a day's board, nobody is at two stations in one round, or at one station for two rounds in a row.
- A turn counts for its station's ratings, and one that has started keeps those that it has.
- A change of setup leaves started and worked turns alone, and reopens only those that no longer fit.
- An operator can claim or give back only their own upcoming turns, and can't change the setup.

Some more is proved of just the function that decides it. That covers each day's limits, last chances, and who is listed for an open turn, with those about to lapse first. It also covers who may look up light duty or a "Who could cover?" list, and that reopening turns, renaming someone or leaving their records behind needs a supervisor's agreement. What those functions are given, and how their answers are shown, is only tested.

The proofs show that no wrong change is saved. That a right one goes through is proved only of claiming a turn. They take on trust Stet's store and the order of its index, who is signed in, and the clock and calendar. They don't cover rows that another build saved.

## What's only checked or tested
Two rules aren't proved, but are checked as each change is saved. A mark's renewal has to show in the qualification's last day, and today mustn't go back from a day on which a turn has started.

The rest is only tested:
- The tests compare the server's replies with a plain model of the line, on generated steps.
- They try time zones, clock changes and changes of rounds, and check which day is then today.
- They check the plan for a whole day, the order of a "Who could cover?" list, and the words of each question.
- They check that no reply gives away someone's light duty, though a coworker can see that turns were reopened.
- They try racing claims, lost replies, crashes and restarts, and read back what the page shows.

## What could mislead you
### About strain
- Each day is judged alone. Someone who works straight on into the next day's board could stay at one station, and take two days' strain without a pause.
- Work that broke a limit or another rule can't be entered afterward, so that person's strain is shown too low, and more can be booked on top of it.
- A rating that was typed too low can't be corrected for a round that has started, even by entering the turn again.
- An operator's "Who could cover?" list doesn't know about light duty, so it can offer someone whose claim is then refused.
- An email address can't be edited. Withdrawing the invitation and sending a new one leaves behind that person's qualifications, light duty, absences and turns, so that day's strain starts again from nothing.

### About qualifications
- A slip in the time zone can make booked turns count as started, even once it's put right. They can then be marked, and renew, before anyone has worked them.
- If a.m. is typed for p.m. in the last round, it passes for a night shift, and its turns can't be marked until the next morning.
- A sign-off that was dated too early can't be corrected to give more time. Only a worked turn adds any, or a new sign-off once it has lapsed.
- A turn renews nothing if it's marked while the qualification is withdrawn, or was worked before the new sign-off's date. So date that on or before the turn's day, and mark the turn afterward.
- After a new sign-off, a turn from before its date is refused as "Not qualified", even if the old one covered that day.
- A turn that rests on an earlier turn's renewal renews nothing if it's marked while that earlier mark is taken back. Nothing says so.
- A person's page says that a lapsed qualification needs a new sign-off, even when marking a turn that's waiting would bring it back.
- It can also say "No open turn fits in time" when turns do fit, but none would give a later last chance.
- The day's plan doesn't try every arrangement. It can let a qualification lapse that moving two suggestions would save, or leave open a turn that another plan would fill.
- Two people with the same name can't be told apart under Qualifications, so the wrong one could be signed off.

### About data from an older build
- A qualification that such a build withdrew can be signed off for a whole period, and a station's earliest known ratings stand for all the time before them.
- On a day that it saved, a time that the clocks skip still counts as up to an hour after they jump. Changing the rounds, and changing them back, puts that right if none of that day's turns has started.

## Working on it
The tests and `stet run --watch` need Node 22.15 or later, and the tests need Chromium and Python 3 too.

    stet run --watch                  # serves it on port 8081, and shows each change that you save
    stet prove --thorough             # proves the claims
    stet test --thorough --scripts    # runs every test
    stet accept                       # records the saved types, after they change

The server is in src/, the page is in site/, and share/ has what both use. Start with src/day.stet, which is one day's board, and src/state.stet, which is what's saved. Each subject, such as limits or qualifications, has a file in src/state/ with its lookups and the rules that every change follows. Then access.stet says who may do what, ranking.stet makes the suggestions, reopening.stet mends the board after a change, and changeover.stet brings in new rounds. Each *_spec.stet has definitions that claims use, and src/helpers/ has what the tests share.

The page uses Stet's look, data tables, dialogs, menus, toasts, tooltips, combobox, avatars and icons. It leaves these out:
- extra/sortable, since a turn is a fixed place that the server has to agree to, and not a position in a list.
- Tabs, since each day is a link with an address of its own.
- Shortcuts, since a factory floor mostly uses touch screens.
- MultiSelect, since each qualification needs a date of its own, and seven weekdays are quicker to tick as checkboxes.

## Putting it online
Stet's pages are experimental, and `stet doc KNOWN.pages` lists their known bugs.

For a hosting service, run `stet release --verify --target x86_64-linux-gnu` and then `stet deploy docker`, which adds a Dockerfile and out/backup. Ship everything in out/, and give it these settings. `stet doc DEPLOY BACKUPS` has the rest.
- HOST=0.0.0.0 serves other machines, and PORT is 8080 by default. HOSTS lists the names that people call it by, separated by commas, such as notes.example.com or a router's nas.lan or nas.fritz.box. The server refuses any other, apart from an address or a local name such as localhost.
- STET_BEHIND_PROXY=https says that a proxy in front of it handles TLS. With no proxy, as on a local network, set it to `none`. Passwords and cookies then travel unencrypted.
- DATA is the folder that it saves in, which has to be on a disk that lasts. After the first start, set DATA_THERE=1, so that it won't start empty if that disk is missing. Back it up with `out/backup --from FOLDER --to NEW_FOLDER`, and never with cp.
- ADMIN_EMAIL and ADMIN_PASSWORD add an admin. Use an address that's yours, since its mail can reset the password. Admins give out roles, and can demote or disable each other. If no admin can sign in, a new address adds another.
- SMTP is the mail relay's HOST:PORT, and SMTP_LOGIN is user:password@HOST if it needs a login. MAIL_FROM is the sender's address, and SITE_URL is where a mail's links lead.
