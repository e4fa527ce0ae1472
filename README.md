# Miles Behind the Truck

A service list for road train trailers. Drivers log each trip and tick the trailers that they pulled, and the app works out how far each trailer has gone. The workshop manager sets repeating jobs by distance, and mechanics claim them from a board and sign them off. A planned trip shows where on the road each job would fall due, and which spares could be swapped in. Anyone can report a defect, which goes on the same board, and an unsafe one keeps its trailer off the road. The workshop can fold several reports of the same fault into one.

## Starting it
    ADMIN_EMAIL=you@example.com ADMIN_PASSWORD=… stet run --watch    # needs Node 22.15 or later

Open http://127.0.0.1:8081 and sign in with those, as the first manager. Add the trailers, set their jobs, and invite the others from People. `stet run` prints each invitation in place of mailing it. Any manager can rename anyone there, and demote or disable another.

NOTES.md has the rules and the open questions. Start reading the code at src/state.stet and src/rules.stet, and then src/reckoning.stet, which says what each figure means. The page is in site/, and its tests are in src/scenes/.

## What's proved, and what's tested
`stet prove` takes Stet's store, its indexes and its sign-in on trust. The figures are only as true as what's entered: a wrong date that's recent or has been confirmed, or a plan that's left behind after its trip was logged, counts just as it stands. Such a plan is marked "May already be logged", but the mark is a guess, and misses a trip driven wholly outside the planned times.

**These are proved for every change that the server can make** (src/rules.stet), and checked again on saving:
- Only a manager changes a trailer, its jobs or someone's name.
- Nobody is invited or renamed to a name that someone else in People has, whatever its case or the spaces around it. A duplicate that's already saved may stay, and a manager who is added at start-up may be one.
- A driver changes only their own trips and plans, and a mechanic changes none.
- A driver can't claim a job, sign one off or strike out a sign-off.
- Nobody takes over another's claim, and a claimed job isn't removed. Only whoever has claimed a job signs it off, once, in their own name.
- A sign-off names its job's trailer and title, and isn't dated before that job was last done. A job never moves to another trailer.
- A new trip says who really logged it, and has no corrections. A corrected trip keeps what it said before, and a sign-off can only be struck out. Neither is erased, or brought back once it's struck out.
- No trip or service is dated over five minutes ahead, no trip is planned to arrive in the past, and no logged trip lasts over 30 days.
- No trip is given an arrival over 14 days old unless it's saved with a confirmation of that very arrival. Logging and correcting are proved to save the confirmation that was sent. That the page sends one only after asking is tested.
- No trailer is on two trips at once, or on two plans at once.
- A trailer that's booked or has a claimed job or defect isn't a retired one. A retired trailer is added to no trip that left after it was retired, and gets no new defect.
- A trailer with an open unsafe defect is added to no plan.
- An open unsafe defect stays so until a mechanic or a manager signs it off with a note, or a manager records a reason. It closes as a repeat only under an open unsafe defect of the same trailer. A driver never ends one.
- A report is dated now and names its reporter. It's never reworded or erased, and nor is any raising, lowering, dismissal, repair or marking as a repeat.
- Only a manager lowers or dismisses a defect. A claimed one isn't dismissed, and a dismissed one never reopens.
- A defect is claimed, handed back and signed off by the same people as a job. Only its mechanic or a manager strikes out a repair, which leaves the defect open, unclaimed and as safe or unsafe as it was.
- A driver never marks a repeat. Only an open, unclaimed defect is marked, as the same as another that's open, and it never reopens.
- Every repeat is under exactly one defect that isn't a repeat, on the same trailer. It moves only along with that defect, when that's marked in turn.
- A change to a defect changes no trailer, trip, job's schedule or job's sign-off, which are all that a distance or a job's count comes from.

Those proofs don't cover rows that another release saved. The server tests such rows as it starts, but only for overlaps, for a trip's length, for a trip or a plan whose trailer is missing, for a retired trailer that's still needed, and for a repeat that isn't under such a defect.

**These are proved of what the server sends to the screens,** going by the saved rows (src/reckoning.stet):
- A trailer's distance is what it started with, plus each trip that lists it, once. A trip that's struck out adds nothing.
- A job counts from its latest sign-off that isn't struck out, or else from the manager's later time and the distance that wasn't logged. A trip counts just if it arrived after that, whenever it was entered. A trailer's screen has all of its jobs, and unless it's retired, the list of trailers has the distance to the nearest.
- A forecast warns of just the jobs that would fall due by arrival, counting all of each earlier plan, even one that's past its time. It's right about that planned distance, how far into the trip each job falls due, and how far each trailer has left on arrival.
- On a plan's screen and form, the spares are just the free trailers that have no unsafe or claimed defect, and on which no job would fall due. A swap for any other is refused, and one for a spare changes just that trailer.
- A trailer is given as off the road just while it has an open unsafe defect: in the list of trailers, on its own screen, and in the forecast of every plan that has it. Each trailer in a forecast comes with just its open defects.
- A plan is marked just while a trip that isn't struck out has one of its trailers during its times, and comes with just those trips. A marked plan counts in the figures above like any other, and logging a trip afresh or correcting one changes no plan.
- The plans that are named beside a forecast are just the earlier ones with one of its trailers that are marked or past their arrival time.
- The board has just the jobs that are claimed, due, in their last tenth or due on a planned trip, apart from a retired trailer's. Each is in the right lane, and names the first plan whose forecast warns of it.
- The board also has just the open defects, apart from a retired trailer's. Each is in the right lane, and names its trailer's first plan. A trailer's screen has just its own.
- On both, each defect comes with just the repeats that are under it, with their own words, reporters and dates.

It's also proved that a new trip is saved as it was given, that logging a plan uses it up and is refused if it has changed since it was seen, that a search of over 200 characters is refused, that a sign-off restarts its job from the time that was given, that one for "just now" isn't refused over a clock up to five minutes fast, and that a mechanic who is disabled or made a driver loses their claims on jobs and defects. Of defects, it's proved that a report on a trailer in service is accepted and saved as it was given, that raising an open one always takes its trailer off the road, and that lowering, dismissing and signing off save the words that were given, and are refused if its record, its mechanic or its number of repeats has changed since it was seen. Marking a repeat is proved to be accepted just from a mechanic or a manager, for two different open defects of one trailer that are both as they were seen, of which the repeat is unclaimed. It puts the repeat and its own repeats under the kept defect, leaves that with its mechanic, and never changes which trailers are off the road. No claim rules out a panic.

**The server checks as it runs** that fleet numbers and a trailer's job names are unique, that a trip lists 1 to 12 different trailers, and that the words about a defect aren't blank or too long. That isn't proved.

**The rest is only tested,** by `stet test --scripts`:
- That any other valid change is accepted, and that trailers, jobs, plans and corrections are saved as they were given.
- How the page draws the figures, the names beside them, the order of each list, and that nothing is listed twice.
- The number of days in the question about an old arrival, and that a refused invitation sends no mail.
- Which plans are offered when a trip is logged, and which are shown as the user's next.
- A trailer's other badges, its history with its running total and its search, the latest sign-offs, and a forecast's reasons for ruling a trailer out.
- That the page says "Off the road" and "Trailer off the road", including where trailers are ticked, and never says that such a trailer makes the distance.
- When "Same as…" is offered, and that the page draws each repeat under its defect, including on the sign-off form.
- Who may sign in, manage people and read what, including that only a manager can tell an email address.
- People acting at once, lost replies and crashes.

A plain model of the whole depot (src/scenes/paper.tests) is compared with the server after each of 2,700 random steps, for both its figures and its refusals. The distances are also checked on the built server, with 120 trailers, 10,000 trips, 3,600 plans, 4,800 defects and 2,000 repeats of one more, where every query is held to a time limit (which needs Python 3). So is a search or a sort of 120,000 words.

## Choices
- No table is `Private`, since everyone who is invited works on the one fleet and sees all of it. Email addresses are only for managers, which is tested.
- Trailers are ticked in checkboxes and not in combobox's MultiSelect, so that a driver needn't type. The board doesn't use extra/sortable, since distance decides a job's place on it. "Same as…" lists cards and not a combobox, since repeats often have the same words, and are told apart by who reported them and when.

## Putting it online
For a hosting service, run `stet release --verify --target x86_64-linux-gnu` and then `stet deploy docker`, which adds a Dockerfile and out/backup. Ship everything in out/, and give it these settings. `stet doc DEPLOY BACKUPS` has the rest.
- HOST=0.0.0.0 serves other machines, and PORT is 8080 by default. HOSTS lists the names that people call it by, separated by commas, such as notes.example.com or a router's nas.lan or nas.fritz.box. The server refuses any other, apart from an address or a local name such as localhost.
- STET_BEHIND_PROXY=https says that a proxy in front of it handles TLS. With no proxy, as on a local network, set it to `none`. Passwords and cookies then travel unencrypted.
- DATA is the folder that it saves in, which has to be on a disk that lasts. After the first start, set DATA_THERE=1, so that it won't start empty if that disk is missing. Back it up with `out/backup --from FOLDER --to NEW_FOLDER`, and never with cp.
- ADMIN_EMAIL and ADMIN_PASSWORD add a manager. Use an address that's yours, since its mail can reset the password. If no manager can sign in, a new address adds another.
- SMTP is the mail relay's HOST:PORT, and SMTP_LOGIN is user:password@HOST if it needs a login. MAIL_FROM is the sender's address, and SITE_URL is where a mail's links lead.
