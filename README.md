# Station Rotation

A rotation board for one assembly line. It spreads the strain on wrists, shoulders and back across the day, and keeps operators' qualifications from lapsing.

- **Operators** claim turns on a live board, see their strain against the limits, and are pointed to the turn that would save a qualification.
- **Supervisors** rate the stations, set the limits and record who is qualified. They fill a day from suggestions, mark what was worked, and can put someone on light duty, with lower limits that coworkers can't see.

NOTES.md has the rules, and the questions that the brief left open.

## Starting it
It's written in Stet. Its tests and `stet run --watch` need Node 22.15 or later, and the tests need Chromium and Python 3 too.

    stet build
    ADMIN_EMAIL=you@example.com ADMIN_PASSWORD=a-long-password tmp/main

Open http://127.0.0.1:8080, sign in with those, and follow "Set up your line". Everyone else joins by invitation. Until mail is set up, each invitation's link is printed in the terminal. Admins give out roles, and can demote or disable each other.

    stet run --watch                  # serves it on port 8081, and shows each change that you save
    stet prove --thorough             # proves the claims
    stet test --thorough --scripts    # runs every test
    stet accept                       # records the saved types, after they change

## What's proved
These are proved of every change that the server can make, and checked again as each is saved (src/rules.stet).

- No booking or new rating takes anyone over a daily limit, and a new limit leaves no upcoming turn over it.
- A turn has one person, and only an open turn is booked. Nobody is at two stations at once, or at one for two rounds in a row.
- Only someone who is qualified on the day is booked.
- Only a supervisor marks a turn as worked, and only once it has started. A current qualification can't be signed off again without being withdrawn.
- An operator can only claim or give back their own upcoming turns, and can't change the line's setup.

These are proved of the functions that decide them.

- A qualification outlasts its sign-off only through a turn that's marked as worked, by that person at that station.
- A day accepts a turn exactly when it clashes with none and fits all three limits.
- Among the people who are listed for a turn, those about to lapse come first, soonest first.

The proofs take Stet's store on trust.

## What's only tested
- What the proved rules are given: which limits apply on a date, which days are still to come, when a round starts, and how many days a qualification has left.
- That a worked turn does renew, that a fair claim is saved, and that reopening spares the turns that still fit.
- Who is listed for a turn, and the plan for a whole day. That plan is greedy, so it can leave open a turn that another would fill.
- Who may see what. Light duty is in private rows, and a test compares a coworker's replies with it and without it. A coworker can still see that turns were reopened.
- Races, lost replies, crashes and restarts, and all that the page shows.

## Reading the code
src/ is the server. Start with day.stet, state.stet and rules.stet, and then access.stet, which says who may do what. ranking.stet makes the suggestions, and reopening.stet mends the board after a change. site/ is the page, and share/ is what both use. src/sample.tests sets up the line that most tests start from.

The page uses Stet's look, data tables, dialogs, menus, toasts, tooltips, combobox, avatars and icons. It leaves these out:
- extra/sortable, since a turn is a fixed place that the server has to agree to, and not a position in a list.
- Tabs, since each day is a link with an address of its own.
- Shortcuts, since a factory floor mostly uses touch screens.
- MultiSelect, since each qualification needs a date of its own.

## Putting it online
Stet's pages are experimental, and `stet doc KNOWN.pages` lists their known bugs.

For a hosting service, run `stet release --verify --target x86_64-linux-gnu` and then `stet deploy docker`, which adds a Dockerfile and out/backup. Ship everything in out/, and give it these settings. `stet doc DEPLOY BACKUPS` has the rest.
- HOST=0.0.0.0 serves other machines, and PORT is 8080 by default. HOSTS lists the names that people call it by, separated by commas, such as notes.example.com or a router's nas.lan or nas.fritz.box. The server refuses any other, apart from an address or a local name such as localhost.
- STET_BEHIND_PROXY=https says that a proxy in front of it handles TLS. With no proxy, as on a local network, set it to `none`. Passwords and cookies then travel unencrypted.
- DATA is the folder that it saves in, which has to be on a disk that lasts. After the first start, set DATA_THERE=1, so that it won't start empty if that disk is missing. Back it up with `out/backup --from FOLDER --to NEW_FOLDER`, and never with cp.
- ADMIN_EMAIL and ADMIN_PASSWORD add an admin. Use an address that's yours, since its mail can reset the password. If no admin can sign in, a new address adds another.
- SMTP is the mail relay's HOST:PORT, and SMTP_LOGIN is user:password@HOST if it needs a login. MAIL_FROM is the sender's address, and SITE_URL is where a mail's links lead.
