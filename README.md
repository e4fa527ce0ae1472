# Miles Behind the Truck

This is a web app for the workshop that services a fleet of road train trailers. Trailers are swapped between trucks, so the app works out how far each has gone from the trips that it joined.

Drivers log each trip and tick the trailers that they pulled. The workshop manager sets jobs that repeat by distance, and mechanics claim them from a board and sign them off. A planned trip shows where on the road each job would fall due, and which spare trailers could make the whole journey. Anyone can report a defect, which goes on the same board, and an unsafe one keeps its trailer off the road. If a fault is reported twice, the workshop can mark one report as a repeat of the other.

## An example
You need Stet, and Node 22.15 or later. Run this at the top of the project. It starts the app on an empty folder, so leave out `DATA=…` when you want to keep what you enter, in data/.

    DATA=$(mktemp -d) ADMIN_EMAIL=you@example.com ADMIN_PASSWORD=a-long-password stet run --watch

Open http://127.0.0.1:8081, and sign in with that address and password. You're the first manager, and a manager may also do a driver's and a mechanic's work.

1. **Add two trailers.** On Trailers, press "Add a trailer", enter the fleet number T1, and press "Add trailer". Do the same for T2.
2. **Set a job.** On T2's screen, press "Set a job". Call it Brakes, repeat it every 1600 km, and say that it was last done a week ago. Tick T1 under "Set the same job for other trailers", and press "Set job". It has **1,600 km to go**.
3. **Log a trip.** On Trips, press "Log a trip". Enter 1500 km from Alice Springs to Darwin, yesterday from 6 am to 10 pm. Choose Manager as the driver, tick T1, and press "Log trip". Trailers now shows that T1 has gone **1,500 km** and has **100 km to go**, while T2 has gone **0 km**.
4. **Plan a trip that the job won't last.** On Plans, press "Plan a trip". Enter 990 km from Darwin to Tennant Creek, tomorrow from 6 am to 10 pm, again with Manager and T1, and press "Save plan". T1 reads **"Brakes falls due 100 km in"**. T2 is a spare, and reads **"It arrives with 610 km to its next job."**
5. **Swap in the spare.** Press "Swap" beside T1, and pick T2. The plan now has T2, which **"Makes the distance"**.
6. **Sign the job off.** On Workshop, T1's Brakes is under "Coming up". Press "Claim", "Sign off" and "Sign it off", and it leaves the board. T1's screen reads **0 of 1,600 km** for the job, and still **1,500 km** in all.

To bring in drivers and mechanics, invite them from People. `stet run` prints each invitation in place of mailing it.

## Limits
The figures are only as true as what's entered, and the app catches only some mistakes.

**Dates**
- Only an arrival that's over 14 days old is questioned. A more recent wrong date counts as it stands, and can put a trip before a service that it really followed.
- A departure in the wrong month isn't questioned. That trip then holds its trailers for up to 30 days, so other drivers' real trips with them are refused until its driver or a manager corrects it.
- The app can't know when a job was really done. Signing one off as done just now asks about the trips that have been logged since it was claimed. A trip that's logged after the sign-off raises no question, and doesn't count toward the next service if it arrived before then.

**History**
- Striking out a trip, unticking a trailer or moving a job's "Last done" leaves no trace in that trailer's history, though each can clear an overdue job. The trip's own screen records the first two, and nothing records the third.

**Plans**
- A spare may still be out on a trip that's running late. Once it's swapped in, it may no longer make a later plan of its own, and the swap doesn't say so.
- If a planned trip is logged afresh, and not from its plan, forecasts count it twice until the plan is cancelled. Such a plan reads "May already be logged", but that's a guess, which misses a trip driven wholly outside the planned times.
- A plan keeps a trailer that goes off the road, even if it's then changed into quite another trip. It does go on reading "Trailer off the road".

**People**
- Withdrawing an invitation and inviting again makes a second person. Trips and plans that were entered for the first stay with that one, so only a manager can change them.
- An invitation seems to succeed even if the mail relay refuses the address, and only the server's log says so. Inviting an address again before it has accepted replaces its name and role without asking.

**Names and lists**
- Fleet numbers or names that differ only in the spaces inside them count as different, though they look alike.
- Filtering Trailers by "Job due" leaves out one that's also off the road. Searching Trips for T1 also finds T12's trips.

## What's proved, and what's only tested
The proofs are about the server, and none is about the page. They take Stet's store, its indexes and its sign-in on trust, and none rules out a panic. These are the main things that they show.

- **Who may change what.** Only a manager changes a trailer, sets a job or renames someone. A driver changes only their own trips and plans, and never claims or signs off work, or marks a repeat. Nobody takes over another's claim, and only its holder signs the work off, once.
- **The record stands.** No trip, sign-off or report of a defect is erased, and a corrected trip keeps what it said before. No trailer is on two trips or two plans at once. No trip is given an arrival over 14 days old unless the request confirms it.
- **Distances are right.** A trailer's distance is what it started with, plus each trip that lists it and isn't struck out, once. A job counts the trips that arrived since it was last done, whenever they were entered, plus the manager's extra km until it's signed off. While it counts from a sign-off, editing it doesn't change how far it has run.
- **A late sign-off asks first.** One for just now is refused until it's confirmed, if its trailer has left on a logged trip since the claim.
- **Forecasts are right.** A forecast warns of exactly the jobs that would fall due by arrival, counting earlier plans, and says where. On a plan's screen and form, the spares are exactly the other trailers that would have no job fall due, and aren't retired, booked, off the road or claimed for work. A swap puts in only a spare. A plan reads "May already be logged" exactly while a trip that isn't struck out has one of its trailers in its times.
- **The board is complete.** For the trailers in service, it has exactly the open defects, and the jobs that are claimed, due, in their last tenth or due on a plan. Each is in the right lane.
- **An unsafe defect keeps its trailer off the road.** That trailer is added to no plan, and the forecast of any plan that already has it says so. Only a repair's sign-off or a manager's recorded reason puts it back, and marking a repeat never does. On the board, on its trailer's screen and in a forecast's train, a defect comes with exactly its repeats.

The rules for changes don't cover data that another release of the app saved. As it starts, the server checks such data for just a few faults, such as a trailer in two places at once. It checks as it runs, without a proof, that fleet numbers and a trailer's job names are unique, that a trip has 1 to 12 different trailers, and that the words about a defect aren't blank or too long.

**These are only tested,** by `stet test --scripts`:
- All that the page does is only tested, including what its forms send, when it asks its questions, and how it draws the server's answers.
- So are the details beside the figures, such as names, routes and the numbers in a question, as well as the order of each list, the trip log, a trailer's history and the reasons for ruling out a spare.
- That a valid change is accepted, and saved as it was sent, is only tested, apart from a few such as reporting a defect. So are the limits of five minutes for a fast clock and 30 days for a trip, since the proofs take both numbers from the code.
- Who may sign in, manage people and see email addresses is only tested. So are claiming or signing off a job from a screen that's out of date, people acting at once, lost replies and crashes.

A plain model of the whole depot is compared with the server after each of 2,700 random steps. A script, which needs Python 3, also checks the built server's distances with 120 trailers, 10,000 trips and 3,600 plans, and holds every query to a time limit.

## Putting it online
For a hosting service, run `stet release --verify --target x86_64-linux-gnu` and then `stet deploy docker`, which adds a Dockerfile and out/backup. Ship everything in out/, and give it these settings. `stet doc DEPLOY BACKUPS` has the rest.
- HOST=0.0.0.0 serves other machines, and PORT is 8080 by default. HOSTS lists the names that people call it by, separated by commas, such as notes.example.com or a router's nas.lan or nas.fritz.box. The server refuses any other, apart from an address or a local name such as localhost.
- STET_BEHIND_PROXY=https says that a proxy in front of it handles TLS. With no proxy, as on a local network, set it to `none`. Passwords and cookies then travel unencrypted.
- DATA is the folder that it saves in, which has to be on a disk that lasts. After the first start, set DATA_THERE=1, so that it won't start empty if that disk is missing. Back it up with `out/backup --from FOLDER --to NEW_FOLDER`, and never with cp.
- ADMIN_EMAIL and ADMIN_PASSWORD add a manager. Use an address that's yours, since its mail can reset the password. If no manager can sign in, a new address adds another.
- SMTP is the mail relay's HOST:PORT, and SMTP_LOGIN is user:password@HOST if it needs a login. MAIL_FROM is the sender's address, and SITE_URL is where a mail's links lead.

## Reading the code
NOTES.md has the rules, and AGENTS.md says how to make a change. Start at src/state.stet and src/rules.stet, and then read src/reckoning.stet, which says what each figure means. The page is in site/, and its tests are in src/scenes/. These choices may surprise you.
- No table is `Private`, since everyone who is invited works on the one fleet and sees all of it. Email addresses are only for managers, which is tested.
- Trailers are ticked in checkboxes and not in combobox's MultiSelect, so that a driver needn't type. The board doesn't use extra/sortable, since distance decides a job's place on it. "Same as…" lists cards and not a combobox, since repeats often have the same words, and are told apart by who reported them and when.
- Three questions are drawn in an `AlertDialog` and not asked by `dialog.confirm`. For an old arrival or a late sign-off, that would leave a false warning about unsaved text. For a raising, its question would go with the card if the defect were marked as a repeat.
