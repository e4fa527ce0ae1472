# Miles Behind the Truck

A service list for road train trailers. Drivers log each trip and tick the trailers that they pulled, and the app works out how far each trailer has gone. The workshop manager sets repeating jobs by distance, and mechanics claim them from a board and sign them off. A planned trip shows where on the road each job would fall due, and which spares could be swapped in.

## Starting it
    ADMIN_EMAIL=you@example.com ADMIN_PASSWORD=… stet run --watch    # needs Node 22.15 or later

Open http://127.0.0.1:8081 and sign in with those, as the first manager. Add the trailers, set their jobs, and invite the others from People. `stet run` prints each invitation in place of mailing it. Any manager can demote or disable another.

NOTES.md has the rules and the open questions. Start reading the code at src/state.stet and src/rules.stet, and then src/distance.stet and src/forecast.stet. The page is in site/, and its tests are in src/scenes/.

## What's proved, and what's tested
`stet prove` shows these for every change that the server can make, taking Stet's store and sign-in on trust:
- Only a manager changes a trailer or sets its jobs.
- A driver changes only their own trips and plans, and a mechanic changes none.
- A driver can't claim a job, sign one off or strike out a sign-off.
- Nobody takes over another's claim, and only whoever has claimed a job signs it off, in their own name.
- No trip or sign-off is erased, or dated over five minutes ahead. A corrected trip keeps what it said before, and a sign-off can only be struck out.

It shows these about the arithmetic:
- Given a list of trips, each adds its distance once to the trailers that it lists, and to no other. It counts after a service just if it arrived after it, wherever it is in the list. Finding a trailer's trips and a job's last service, and adding the distance that wasn't logged, are only tested.
- Given each job's distance and the other plans, a forecast warns of just the jobs that would fall due by arrival. Its spares are just the free trailers on which none would. Gathering those facts, and how far into the trip a job falls due, are only tested.

That no trailer is on two trips at once, or on two plans at once, is checked on every save, and isn't proved.

The rest is only tested, by `stet test --scripts`. That covers what the screens show, who may read what, people acting at once, lost replies and crashes. The distances are also compared with a plain model, and checked on the built server with 120 trailers and 10,000 trips (which needs Python 3).

## Choices
- No table is `Private`, since everyone who is invited works on the one fleet and sees all of it. Email addresses are only for managers, which is tested.
- Trailers are ticked in checkboxes and not in combobox's MultiSelect, so that a driver needn't type. The board doesn't use extra/sortable, since distance decides a job's place on it.

## Putting it online
For a hosting service, run `stet release --verify --target x86_64-linux-gnu` and then `stet deploy docker`, which adds a Dockerfile and out/backup. Ship everything in out/, and give it these settings. `stet doc DEPLOY BACKUPS` has the rest.
- HOST=0.0.0.0 serves other machines, and PORT is 8080 by default. HOSTS lists the names that people call it by, separated by commas, such as notes.example.com or a router's nas.lan or nas.fritz.box. The server refuses any other, apart from an address or a local name such as localhost.
- STET_BEHIND_PROXY=https says that a proxy in front of it handles TLS. With no proxy, as on a local network, set it to `none`. Passwords and cookies then travel unencrypted.
- DATA is the folder that it saves in, which has to be on a disk that lasts. After the first start, set DATA_THERE=1, so that it won't start empty if that disk is missing. Back it up with `out/backup --from FOLDER --to NEW_FOLDER`, and never with cp.
- ADMIN_EMAIL and ADMIN_PASSWORD add a manager. Use an address that's yours, since its mail can reset the password. If no manager can sign in, a new address adds another.
- SMTP is the mail relay's HOST:PORT, and SMTP_LOGIN is user:password@HOST if it needs a login. MAIL_FROM is the sender's address, and SITE_URL is where a mail's links lead.
