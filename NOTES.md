# Notes

## Rules that must always hold
Who may do what:
- Only people whom a manager has invited can sign in. They all see the whole fleet, with its trips, jobs, plans and defects. Only managers see email addresses.
- Only a manager adds, changes or retires a trailer, sets its jobs, or manages people.
- Only a manager changes anyone's name.
- A driver logs, corrects, strikes out and plans only their own trips. A mechanic does none of that.
- A driver can't claim a job or a defect, sign one off or strike out a sign-off.
- Only a manager lowers a defect to safe or dismisses one, and only with a reason.
- A driver never marks a defect as a repeat.

Distance:
- A trip adds its distance once to each trailer that it lists, and to no other.
- No trailer is on two trips at once, so two drivers who shared a run can't both log it.
- A trip counts before or after a service by when it happened, and never by when it was entered.
- No trip or service is dated in the future.
- No trip is given an arrival over 14 days old unless whoever entered it confirmed that arrival.
- A trip is never erased, and says who logged it. Each correction keeps what it said before, and who changed it.

The workshop:
- A job has one mechanic at a time. Nobody takes it from them, though a manager can put it back on the board. It isn't removed while it's claimed, and never moves to another trailer.
- Only the mechanic who has claimed a job signs it off, once, and in their own name. The sign-off names that job's trailer and title.
- A job isn't signed off as done just now if its trailer has left on a logged trip since the claim, unless its mechanic has confirmed that.
- While a job counts from a sign-off, editing the job never changes how far it has run.
- A sign-off is never edited or erased. Its mechanic or a manager can strike it out.

Plans:
- A plan shows every job that would fall due before the trip ends.
- The board has each job that a plan warns of, and names the first such plan.
- No trailer is offered as a spare if one of its jobs would fall due on the way.
- No trailer is booked on two planned trips at once.
- A mark never changes a forecast's figures, and never removes a plan.

Defects:
- A trailer with an open unsafe defect is off the road. It's never offered as a spare or added to a plan, even by a manager, and every plan that already has it says so.
- Only a repair's sign-off, or a manager's recorded reason, puts a trailer back on the road. A driver never does, and nor does marking a repeat.
- An accepted raising always leaves its trailer off the road.
- No defect or repair changes a trailer's distance or any job's count.
- A report is dated now, names its reporter, and is never reworded or erased. Nor is anything that's done about it.
- A claimed defect can't be dismissed, and a dismissal is final.
- A defect is claimed, handed back and signed off under the same rules as a job.
- Every repeat is shown under exactly one defect that isn't itself a repeat, on the same trailer, with its words, reporter and date intact.
- Every form that lowers, dismisses or signs off a defect shows all of its repeats.

## Other rules
- Distances are whole kilometres.
- A manager may do the others' work: log, correct or plan any driver's trip, and claim and sign off a job in their own name. Drivers plan their own trips.
- A trip that was under way at a service counts wholly after it, and one that arrived at the very time of a service counts before it. A trailer may leave on one trip at the very time that it arrives from another.
- A device's clock may be five minutes fast before a time counts as the future.
- Logging a trip or a plan, or changing a trip's arrival, asks first if that's over 14 days ago, even of a manager. The question gives the date with its year, and the whole days since then by the server's clock. It comes before any refusal over the trip's times or trailers. Once confirmed, an arrival may be of any age, and the page says just what it does for a recent one.
- A trip is 1 to 20,000 km, lasts up to 30 days, and has 1 to 12 trailers, counting dollies.
- A job is due once it has run its whole distance. It's coming up in the last tenth of that, and can be claimed and done at any time.
- A job that reaches its distance exactly on arrival is due on the road, so that trailer isn't a spare.
- The board also has any job that would fall due on a planned trip. Those come first, by when the trip leaves, and the rest go by distance left.
- A job counts from when the manager says it was last done, plus any distance since then that they say isn't in the log. A later sign-off starts it from nothing, and a sign-off can't be dated before the last one.
- While a job counts from a sign-off, its form hides "Last done" and the extra km, and a change to either is refused, saying that it has been signed off. That Save changes nothing, and the next saves just the fields that are on show. A job that's already saved with a "Last done" later than its sign-off still counts from that.
- A sign-off for "just now" is dated at the later of now and when the job was last done, which a fast clock may have put ahead. A typed time that's earlier than the job was last done is refused.
- Signing a job off for "just now" asks first, even of a manager, if its trailer has a logged trip that left at or after the present claim and isn't struck out. The two times are compared as they stand, so a trip that left at 9:00 is before a claim made at 9:00:20. The question gives their number and total distance, and is asked again if those change before it's answered. Declining goes back to the form, with its notes. A typed time isn't questioned, and nor is a repair.
- A trip or a sign-off that's struck out stays on show, counts for nothing, and can't be brought back.
- Fleet numbers are unique, and so are the names of one trailer's jobs, whatever their case. Removing a job keeps its sign-offs.
- A forecast counts the trailer's earlier planned trips too. One that's past its time counts in full, even after a service, until it's logged or cancelled. Logging a trip from its plan uses up the plan.
- The form for logging a trip offers each plan that has left and has the same driver or a ticked trailer, to whoever may log it.
- A plan is marked "May already be logged" while a trip that isn't struck out shares a trailer with it and overlaps its planned times. Times that only touch don't overlap. The mark shows wherever the plan is listed, including the board and that form. Its screen links to each such trip, and its driver or a manager can cancel it there.
- On a plan's screen and form, the forecast names and links each earlier plan that it counts for one of the train's trailers, if that plan is marked or past its arrival time.
- A spare is a trailer that isn't on this trip, booked on another at the same time, retired, off the road, or in the workshop with a claimed job or defect.
- A search of over 200 characters is refused, in the trip log or a trailer's history.
- Plans are listed 24 to a page, by when they leave. The Trips screen has the user's own first two.
- A trip can't be planned to arrive in the past.
- A trailer can't be retired while it's booked or has a claimed job or defect. Once it is, its jobs and defects leave the board, and it can only be added to trips that left before then. Its defects stay open, and return if it does.
- A mechanic who is disabled, or becomes a driver, loses their claims, on jobs and on defects. Someone who no longer drives keeps their trips and plans, which a manager can correct or log in their name, and can be given no more. So no unplanned trip is logged for a driver who has left.
- A manager can rename anyone in People, and their past records show the new name.
- An invitation or a renaming is refused if someone else in People has that name, even someone who is disabled, ignoring case and surrounding spaces. Withdrawing an invitation frees its name.
- Duplicate names that are already saved stay until they're renamed, and such a person's invitation can still be sent again. A manager who is added at start-up is always let in, as "Manager".

Defects:
- Anyone can report a defect on a trailer that isn't retired, from its screen or that of a trip that lists it. They say what's wrong in 1 to 200 characters, and choose "Safe to run" or "Unsafe", with neither chosen for them. The form shows the trailer's open defects.
- Anyone can raise an open defect to unsafe. Raising one that's unsafe already does nothing. A reason for lowering or dismissing is 1 to 200 characters. All three are done on the trailer's screen, even if it's retired, and a claimed defect can be raised or lowered.
- Lowering, dismissing, claiming, handing back or signing off is refused if the defect has changed since it was seen. Gaining a repeat is a change.
- A trailer that's off the road reads "Off the road" in the list of trailers, on its screen and wherever trailers are ticked, even if it's also retired. A forecast gives its unsafe defects as the reason that it's no spare, ahead of any other. A trip that was driven with it is logged and counted as usual.
- A plan that already has such a trailer keeps it, and can be changed, swapped or cancelled. It reads "Trailer off the road" on Plans, Trips and its own screen. Its forecast names the defects, shows the jobs that fall due, and doesn't say that this trailer makes the distance, or how far it has left on arrival.
- A defect that's safe to run stops nothing until it's claimed. It's shown on the trailer's screen, and beside the trailer in a forecast's train and spares.
- The board has each open defect, with its reporter, its date and its trailer's first plan, even one that's past its time. Unsafe ones head "Due now": those with a plan first, by when it leaves, and otherwise oldest first. Safe ones follow the jobs in "Coming up", oldest first. Claimed ones head "In the workshop", in that same order.
- A repair's sign-off is dated now, needs a note of up to 1,000 characters, closes the defect, and is listed with the other recent sign-offs. Striking it out reopens the defect, unclaimed and as safe or unsafe as it last was.
- A trailer's history has each report, raising, lowering, dismissal, repair and marking as a repeat, with who, when and their words. Its search finds the entries that have every word, trips and services too, and leaves their running totals as they are.

Repeats:
- On a trailer's screen, even if it's retired, a mechanic or a manager can choose "Same as…" on an open, unclaimed defect, and pick another open defect of that trailer to keep. That one may be claimed, and stays with its mechanic. No reason is asked for, and the choice isn't offered if there's nothing to pick.
- Marking is refused if the two are the same defect or on different trailers, or if either is closed or has changed since it was seen.
- The repeat is closed for good. It's no longer listed as a defect of its own, and isn't a sign-off. The kept defect is unsafe if either of them was. If that raises it, it's in the name of whoever marked it, and the form says so first.
- A raising that arrives for a repeat raises the defect that it's now under, in the name of whoever sent it. Nothing changes if that one is unsafe already, and it's refused if that one has been repaired or dismissed. The repeat stays closed, and has no button.
- The kept defect has its own wording, reporter and date. Under them, on the board, the trailer's screen and the forms for lowering, dismissing and signing off, each repeat reads "Also reported by", with its reporter, date and words, oldest report first. The line says "Unsafe" if that repeat was unsafe when it was marked. A form that's open gains a new repeat, and keeps what was typed.
- A forecast has those lines under each defect in its train, and not under a spare's.
- If the kept defect is marked as a repeat itself, its repeats go along with it. One repair or dismissal deals with them all, and they're then only in the history. Striking out that repair reopens just the kept defect, with its repeats under it.
- The history's "Marked as a repeat" entry has the words of the repeat and of the defect that was picked then, and is found by either.
