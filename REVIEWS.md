# Reviews

Fixed since: the first review's bug and its items 1 and 3, and the second review's items 1 and 3. The rest still stand.

## 8 January 2027, at 9edd8a3
One bug was found, and it loses no data. No distance, forecast or permission was found to be wrong.

**Tried on the built server:** a stranger, one trip logged eight times at once, two managers demoting each other at once, and a kill and restart. Eight callers marked, claimed, repaired and struck out 150 defects at once, and each report ended up shown once. Also data saved by the release at 75e56d1, years from 0 to 9999, odd page numbers and searches, and blank, invisible or overlong text.

**Tried on the page, in scenes and Chromium:** lost replies, going offline, a reload or a restart while typing, a double click, a defect that's marked while someone raises or dismisses it, a correction in the hour that daylight saving repeats, and long reports on a phone.

### Bug: a trip that's saved after confirming its arrival is said to be possibly unsaved
- **Input.** On 1 March 2027, Dee logs Katherine to Kununurra, 1515 km, with T2, from 27 January 06:00 to 28 January 14:30. She's asked whether it arrived then, and presses "Yes, save it". The network is sound, and nobody else changes anything.
- **Right answer.** The page says only that the trip is in the log, as it does for a recent trip. NOTES.md accepts a confirmed arrival of any age, and the server has answered that it's saved.
- **What it did.** The trip is saved, once. But beside "The trip is in the log", the page warns: "This page has changed, and your text may not have been saved. You had typed: “Katherine Kununurra 1515 …”". The success message fades, while the warning was still there ten minutes later, and followed her to the next screen.
- **Where else.** It happened each time that an old arrival was confirmed, including when logging from a plan and when correcting a trip. A correction has no success message, so the warning is the only one.

### For the owner to decide
Each of these was seen, and is allowed by NOTES.md or README.md, but could hurt someone. The worst come first.
1. **A repeat's words are missing where its defect is lowered or dismissed.** Mick marks "Brakes failed" (unsafe) as the same as "Rattle" (safe), which is raised, as NOTES.md's open question says. The manager's forms and a plan's forecast then read just "Unsafe: Rattle". If it's marked while the manager is typing a dismissal, the first press is stopped, but the form still doesn't show the repeat. A second press puts the trailer back on the road.
2. **A recent wrong date drops a trip from a job's count, with no warning.** T1's 1,000 km job was done on 27 February. On 1 March, Dee logs 1,200 km and types 18 February for the 28th. Nothing is asked, and the job reads 0 km run when it's 200 km over.
3. **A driver's raising is dropped if the defect is marked as a repeat just then.** Dan presses "Yes, it's unsafe" on "Hiss" as Mick marks it as the same as a safe "Air leak". He's told that it has been marked as a repeat, but not that the trailer is still on the road, or that he should raise the other.
4. **A trailer that's running late is offered as a spare.** T2's plan was due to arrive an hour ago and isn't logged. A trip that leaves in an hour offers T2, with no word that it may still be away.
5. **A plan that has an off-the-road trailer can be made into a different trip.** Dee changes a 10 km plan for today to 3,000 km to Perth in April, and it's saved. It does still read "Trailer off the road".
6. **A swap can spoil the spare's later plan without saying so.** T2 has 1,000 km left and a 600 km plan tomorrow. It's offered for a 600 km trip today. After the swap, its job falls due 400 km into tomorrow's trip, which the screen that made the swap doesn't mention.
7. **A plan that's left behind isn't marked if the trip was driven wholly outside its times.** Its 600 km then count twice, and a later forecast says that a job with 400 km left "is due before it leaves". Nothing names that plan until its arrival time has passed.
8. **Fleet numbers and names can look the same.** `RT 1` and `RT  1` (with two spaces) are both accepted, and a driver gets two boxes that look alike. `Jo Hill` and `Jo  Hill` can both be invited.

## 8 January 2027, a second review, at 0f27f10
No new bug was found. This looked where the review above didn't. The code hasn't changed since then, so that review's bug and questions are still open.

**Tried on the built server:** a mail relay that hangs, refuses or defers, and a kill while a mail waits. Saved data that's cut short or damaged, a file that can't grow, a second server on the same folder, and the start-up settings. A claim racing a demotion or a disabling, two swaps racing for one spare, a stale hand-back, and a report sent again across a kill. Invitations that are repeated, expired, disabled or withdrawn.

**Tried on the page, in scenes and Chromium:** a session that ends under an open dialog, the next person on a shared device, and a demotion with People open. A device that changes time zone while a form is open. Reload and Back in the trip forms, two people editing one record, and cards that move under a dialog. The tables' searches, filters and sorts, odd distances, a forecast while offline, a 12-trailer train on a phone, and random presses in each role. With the large fleet, the slowest screen was the board, at 3.5 seconds.

**Not tried:** backups and `stet deploy docker`, since this copy of the toolchain lacks their tools.

### For the owner to decide
Each of these was seen, and no rule forbids it. The worst come first.
1. **A late sign-off drops the trips since the work, with no warning.** Mick claims T1's 1,000 km job, and T1 then runs 900 km. Three days after claiming, he signs it off without ticking "I finished it earlier". The job reads 0 km run, though it's 900 if he did the work before that trip. The form doesn't say that the trailer has been out since he claimed it.
2. **An overdue job can be cleared with no trace on its trailer's screen.** T1's job is 200 km over. Dee corrects her 1,200 km trip to untick T1, or strikes it out. The job leaves the board, and T1's history is empty. Only the trip records it, and T1 no longer links to that. A manager who moves the job's "Last done" forward clears it too, and nothing records that.
3. **A job's form saves a "Last done" that it has stopped showing.** The manager types 1 March there, just as Mick signs the job off as done on 16 February. The field vanishes, but Save still applies it, with no warning. The job reads 0 km run, though T1 has gone 1,200 km since that sign-off.
4. **A departure in the wrong month isn't questioned, and blocks other drivers.** Dee logs 500 km with T1, as leaving 29 days ago and arriving yesterday. Dan's real trip with T1 four days ago is then refused. The refusal names her route but not its dates, and he can't correct it.
5. **Mending a mistyped address splits a driver in two.** The manager invites Jo, logs and plans trips for her, withdraws the invitation and invites her at the right address. Those records still read "Jo", but she can't correct the trip or log the plan. The plan's form offers the manager two drivers called "Jo".
6. **An invitation can go wrong unnoticed.** If the relay refuses the address, the invitation still succeeds, and only the server's log says that no mail went. Inviting an address again also replaces its name and role without asking, so an invited mechanic becomes a driver if the role is left as the form starts.
7. **Two lists can mislead.** Filtering Trailers by "Job due" leaves out a trailer that's 200 km over if it's also off the road. Searching Trips for `T1` also finds the trips of T12.
