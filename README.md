# Miles Behind the Truck

A service list for road train trailers. Drivers log each trip and tick the trailers that they pulled, and the app works out how far each trailer has gone. The workshop manager sets repeating jobs by distance, and mechanics claim them from a board and sign them off. A planned trip shows where on the road each job would fall due, and which spares could be swapped in. Anyone can report a defect, which goes on the same board, and an unsafe one keeps its trailer off the road. The workshop can fold several reports of the same fault into one.

## Starting it
    ADMIN_EMAIL=you@example.com ADMIN_PASSWORD=… stet run --watch    # needs Node 22.15 or later

Open http://127.0.0.1:8081 and sign in with those, as the first manager. Add the trailers, set their jobs, and invite the others from People. `stet run` prints each invitation in place of mailing it. Any manager can rename anyone there, and demote or disable another.

NOTES.md has the rules. Start reading the code at src/state.stet and src/rules.stet, and then src/reckoning.stet, which says what each figure means. The page is in site/, and its tests are in src/scenes/.

## What's proved, and what's tested
The proofs are about the server, and none is about the page. They take Stet's store, its indexes and its sign-in on trust, and none rules out a panic.

The figures are only as true as what's entered. A wrong date counts as it stands, if it's recent or has been confirmed. So does a plan that's left behind after its trip was logged. Such a plan is marked "May already be logged", but the mark is a guess, and misses a trip driven wholly outside the planned times.

The app can't know when a job was really done. Signing one off as done just now asks first if its trailer has left on a logged trip since the claim. A trip that's logged after the sign-off raises no question, and doesn't count toward the next service if it arrived before then.

**These are proved for every change that the server can make** (src/rules.stet), and checked again on saving:
- Only a manager changes a trailer, sets its jobs or renames someone.
- Nobody is invited or renamed to a name that someone else in People has, ignoring case and the spaces around it. Duplicates that are already saved may stay, and a manager who is added at start-up may share a name.
- A driver changes only their own trips and plans, and a mechanic changes none.
- A driver can't claim a job, sign one off or strike out a sign-off.
- Nobody takes over another's claim, though a manager can put it back on the board. A claimed job isn't removed. Only whoever has claimed a job signs it off, once, in their own name.
- A sign-off names its job's trailer and title, and isn't dated before that job was last done. A job never moves to another trailer.
- While a job counts from a sign-off, its "Last done" and its extra km don't change.
- A new trip says who really logged it, and a corrected one keeps what it said before. A sign-off is never edited. Neither a trip nor a sign-off is erased, or brought back once it's struck out.
- No trip or service is dated over five minutes ahead, no trip is planned to arrive in the past, and no logged trip lasts over 30 days.
- No trip is given an arrival over 14 days old unless the request confirms that very arrival.
- No trailer is on two trips at once, or on two plans at once.
- No trailer is retired while it's booked or has a claimed job or defect. Once retired, it gets no new booking, claim or defect, and is added to no trip that left after then.
- A trailer with an open unsafe defect is added to no plan. A plan that already has it may keep it, even if the plan's route and times change.
- An open unsafe defect stays open and unsafe until a mechanic or a manager signs it off with a note, or a manager records a reason. The one other way to close it is as a repeat of an open defect of the same trailer, which has to end up unsafe. A driver does none of these.
- A report is dated when it's made, and names its reporter. It's never reworded or erased, and nor is any raising, lowering, dismissal, repair or marking as a repeat.
- Only a manager lowers or dismisses a defect. A claimed one isn't dismissed, and a dismissed one never reopens.
- A defect is claimed, handed back and signed off by the same people as a job. Only its mechanic or a manager strikes out a repair, which leaves the defect open, unclaimed and as safe or unsafe as it was.
- A driver never marks a repeat. Only an open, unclaimed defect is marked, as the same as another that's open, and it never reopens.
- Every repeat is under exactly one defect that isn't a repeat, on the same trailer. It moves only along with that defect, when that's marked in turn.
- No change to a defect changes a trailer's distance or a job's count.

Those proofs don't cover data that another release of the app saved. As it starts, the server checks such data for just these faults: a trailer in two places at once, a trip that's too long, a trip or a plan whose trailer is missing, a retired trailer that's booked or claimed, and a repeat that's under the wrong defect.

**These are proved of what the server sends to the screens,** going by what's saved (src/reckoning.stet):
- A trailer's distance is what it started with, plus each trip that lists it, once. A trip that's struck out adds nothing.
- A job counts from its latest sign-off that isn't struck out. If there's none, or the manager gave a later "Last done", it counts from that and adds the manager's "Extra km". The trips that count are those that arrived after that time, whenever they were entered.
- A trailer's screen has all of its jobs. The list of trailers has the distance to each one's nearest job, unless it's retired.
- A forecast warns of exactly the jobs that would fall due by arrival. It counts each earlier plan in full, even one that's past its time. It's right about that planned distance, how far into the trip each job falls due, and how far each trailer has left on arrival.
- On a plan's screen and form, the spares are exactly the other trailers that aren't retired or planned for those times, have no claimed job and no unsafe or claimed defect, and would have no job fall due on the way. So a spare may still be out on a trip that's running late, and may no longer make a later plan of its own.
- A trailer is off the road exactly while it has an open unsafe defect: in the list of trailers, on its own screen, and in the forecast of every plan that has it. Each trailer in a forecast comes with exactly its open defects, and in the train, each of those comes with exactly its repeats.
- A plan is marked "May already be logged" exactly while a trip that isn't struck out has one of its trailers during its times, and it comes with those trips. A marked plan counts like any other.
- Beside a forecast, the plans that are named are exactly the earlier ones that share a trailer with it, and are marked or past their arrival time.
- The board has exactly the jobs that are claimed, due, in the last tenth of their distance or due on a planned trip. Each is in the right lane, and names the first plan whose forecast warns of it.
- The board has exactly the open defects. Each is in the right lane, and names its trailer's first plan. A retired trailer's jobs and defects are left off the board.
- A trailer's screen has exactly its open defects. There and on the board, each comes with exactly its repeats, and each repeat has its own words, reporter and date, and is as safe or unsafe as when it was marked.

**These are proved of single actions:**
- A new trip is saved as it was sent. Logging it from a plan uses up the plan, and is refused if the plan has changed since it was seen. Logging a trip afresh, or correcting one, changes no plan.
- A swap puts in only a spare, and changes nothing else in that plan.
- A sign-off restarts its job from the time that was given. One for "just now" isn't refused because a clock up to five minutes fast dated the last one.
- A sign-off for "just now" is refused if the trailer has a trip that left at or after the claim and isn't struck out, unless the request confirms the very question that the server would ask then. With no such trip, nothing has to be confirmed. The number and the distance in that question are only tested.
- While a job counts from a sign-off, editing it never changes how far it has run.
- A mechanic who is disabled or made a driver loses their claims on jobs and defects.
- A report on a trailer that isn't retired is accepted, and saved as it was sent.
- A raising is accepted exactly when the defect is open, or is a repeat under one that is. It raises just that open defect, in the sender's name, or changes nothing if that's unsafe already. An accepted raising always leaves its trailer off the road.
- Lowering, dismissing or signing off a defect saves the words that were sent. It's refused if the defect's record, mechanic or number of repeats has changed since it was seen.
- Marking a repeat is accepted exactly when a mechanic or a manager picks two different open defects of one trailer, neither has changed since it was seen, and the repeat is unclaimed. It puts the repeat and its own repeats under the kept defect, leaves that with its mechanic, and never changes which trailers are off the road.
- A search of over 200 characters is refused.

**The server checks as it runs** that fleet numbers and a trailer's job names are unique, that a trip lists 1 to 12 different trailers, and that the words about a defect aren't blank or too long. That isn't proved.

**The rest is only tested,** by `stet test --scripts`:
- That any other valid change is accepted and takes effect, and that trailers, jobs, plans and corrections are saved as they were sent.
- That the limits above are five minutes and 30 days. The proofs take both numbers from the code.
- That a form sends what was typed, in the device's time zone, and that the page confirms an old arrival or a late sign-off only after asking, and then gives no warning about unsaved text.
- That after a job's form is refused over a sign-off, the next Save has just the fields on show.
- How the page draws the figures, which buttons it offers, the order of each list, and that nothing is listed twice.
- The details beside the figures: names, routes, job titles, a defect's own reporter and date, and its words on the board.
- That a job isn't claimed or signed off from a screen that's out of date.
- The number of days in the question about an old arrival, and that a refused invitation sends no mail.
- Which plans are offered when a trip is logged, and which are shown as the user's next.
- The trip log and a trailer's history, with their searches and the running total, a trailer's other badges, the latest sign-offs, and a forecast's reasons for ruling a trailer out.
- That the page says "Off the road" and "Trailer off the road", including where trailers are ticked, and never says that such a trailer makes the distance.
- When "Same as…" is offered, and that the page draws each repeat under its defect, with "Unsafe" where it was, including in a forecast's train and on every form that lowers, dismisses or signs off the defect.
- Who may sign in, manage people and read what, including that only a manager can see an email address.
- People acting at once, lost replies and crashes.

A plain model of the whole depot (src/scenes/paper.tests) is compared with the server after each of 2,700 random steps, for both its figures and its refusals. The distances are also checked on the built server, with 120 trailers, 10,000 trips, 3,600 plans, 4,800 defects, 2,000 repeats of one more and 2,000 trips since one claim, where every query is held to a time limit (which needs Python 3). So is a search or a sort of 120,000 words.

## Choices
- No table is `Private`, since everyone who is invited works on the one fleet and sees all of it. Email addresses are only for managers, which is tested.
- Trailers are ticked in checkboxes and not in combobox's MultiSelect, so that a driver needn't type. The board doesn't use extra/sortable, since distance decides a job's place on it. "Same as…" lists cards and not a combobox, since repeats often have the same words, and are told apart by who reported them and when.
- Three questions are drawn in an `AlertDialog` and not asked by `dialog.confirm`. For an old arrival or a late sign-off, that would leave a false warning about unsaved text. For a raising, its question would go with the card if the defect were marked as a repeat.

## Putting it online
For a hosting service, run `stet release --verify --target x86_64-linux-gnu` and then `stet deploy docker`, which adds a Dockerfile and out/backup. Ship everything in out/, and give it these settings. `stet doc DEPLOY BACKUPS` has the rest.
- HOST=0.0.0.0 serves other machines, and PORT is 8080 by default. HOSTS lists the names that people call it by, separated by commas, such as notes.example.com or a router's nas.lan or nas.fritz.box. The server refuses any other, apart from an address or a local name such as localhost.
- STET_BEHIND_PROXY=https says that a proxy in front of it handles TLS. With no proxy, as on a local network, set it to `none`. Passwords and cookies then travel unencrypted.
- DATA is the folder that it saves in, which has to be on a disk that lasts. After the first start, set DATA_THERE=1, so that it won't start empty if that disk is missing. Back it up with `out/backup --from FOLDER --to NEW_FOLDER`, and never with cp.
- ADMIN_EMAIL and ADMIN_PASSWORD add a manager. Use an address that's yours, since its mail can reset the password. If no manager can sign in, a new address adds another.
- SMTP is the mail relay's HOST:PORT, and SMTP_LOGIN is user:password@HOST if it needs a login. MAIL_FROM is the sender's address, and SITE_URL is where a mail's links lead.
