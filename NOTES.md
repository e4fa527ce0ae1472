# Notes

## Rules that must always hold

### Who may do what
- Only people whom a manager has invited can sign in. They all see the whole fleet, with its trips, jobs, plans and defects. Only managers see email addresses.
- Only a manager adds, changes or retires a trailer, sets its jobs, manages people or changes anyone's name.
- A driver logs, corrects, strikes out and plans only their own trips, and a manager anyone's. A mechanic does none of that.
- A driver can't claim a job or a defect, sign one off, strike out a sign-off or mark a repeat.
- Only a manager lowers a defect to safe or dismisses one, and only with a reason.

### Distance
- A trip adds its distance once to each trailer that it lists, and to no other.
- No trailer is on two trips at once, so two drivers who shared a run can't both log it, or on two plans at once. Times that only touch don't overlap.
- A trip counts before or after a service by when it happened, and never by when it was entered. It's before if it had arrived by then, and otherwise wholly after.
- No trip or service is dated in the future, though a device's clock may be five minutes fast.
- No trip is given an arrival over 14 days old unless whoever entered it, even a manager, confirmed that arrival. Then it may be of any age. The question gives the date with its year, and the whole days since then by the server's clock. It comes before any refusal over the trip's times or trailers.
- A job counts from its latest sign-off, or from the manager's "Last done" and extra km if that's later. While it counts from a sign-off, editing it never changes how far it has run. Its form hides those two fields, and a change to either is refused, saying that the job has been signed off. That Save changes nothing, and the next saves just the fields on show.
- No defect or repair changes a trailer's distance or any job's count.

### Claims
- A job or a defect has one mechanic at a time. Nobody takes it from them, though a manager can put it back on the board. It isn't removed, dismissed or marked as a repeat while it's claimed.
- Only whoever has claimed it signs it off, once, and in their own name. A job's sign-off names its trailer and title, and a job never moves to another trailer.
- A job isn't signed off as done just now if its trailer has a logged trip that left at or after the present claim and isn't struck out, unless whoever signs, even a manager, has confirmed that. The times are compared as they stand, so a trip that left at 9:00 is before a claim made at 9:00:20. The question gives the trips' number and total distance, and is asked again if those change. Declining goes back to the form, with its notes. A typed time isn't questioned, and nor is a repair.

### The record
- A trip is never erased, and says who logged it. Each correction keeps what it said before, and who changed it.
- A sign-off is never edited or erased. Its mechanic or a manager can strike it out.
- A report is dated now, names its reporter, and is never reworded or erased. Nor is anything that's done about it, and a dismissal is final.
- Every repeat is shown under exactly one defect that isn't itself a repeat, on the same trailer, with its words, reporter and date intact. Every form that lowers, dismisses or signs off a defect shows all of its repeats.

### Safety on the road
- A plan shows every job that would fall due before the trip ends, even exactly on arrival. The board has each such job, and names the first such plan.
- A spare is a trailer that would have no job fall due on the way, and that isn't on this trip, booked on another at the same time, retired, off the road, or in the workshop with a claimed job or defect.
- A plan that looks logged, and so reads "May already be logged", counts like any other. That never changes a forecast's figures, and never removes a plan.
- A trailer with an open unsafe defect is off the road. It's never added to a plan, even by a manager, and every plan that already has it says so.
- Only a repair's sign-off, or a manager's recorded reason, puts a trailer back on the road. A driver never does, and nor does marking a repeat.
- An accepted raising always leaves its trailer off the road.

## Other rules

### People
- A mechanic who is disabled, or becomes a driver, loses their claims. Someone who no longer drives keeps their trips and plans, which a manager can correct or log in their name, and can be given no more.
- A manager can rename anyone in People, and their past records show the new name.
- An invitation or a renaming is refused if someone else in People has that name, even someone who is disabled, ignoring case and surrounding spaces. Withdrawing an invitation frees its name. An invitation can always be sent again under its own name, and a manager who is added at start-up is always let in, as "Manager".

### Trailers and trips
- Fleet numbers are unique, and so are the names of one trailer's jobs, whatever their case.
- A trailer can't be retired while it's booked or has a claimed job or defect. Once it is, its jobs and defects leave the board, and it can only be added to trips that left before then. Its defects stay open, and return if it does.
- Distances are whole kilometres, and a trip is 1 to 20,000 of them. It lasts up to 30 days, and dollies count among its 12 trailers.
- A trip or a sign-off that's struck out stays on show, counts for nothing, and can't be brought back.
- A trailer's history has its trips and sign-offs, and each report, raising, lowering, dismissal and marking as a repeat, with who, when and their words. A marking has the words of the repeat and of the defect that was picked then.
- A search of the history finds the entries that have every word, each with its true running total. A search of over 200 characters is refused, there and in the trip log.

### Jobs and the board
- A job is due once it has run its whole distance. It's coming up in the last tenth of that, and can be claimed and done at any time.
- A sign-off can't be dated before its job was last done. One for just now is dated at the later of now and that time, which a fast clock may have put ahead. Removing a job keeps its sign-offs.
- On the board, the jobs that would fall due on a plan come first, by when it leaves, and the rest go by distance left.
- The board gives each defect's reporter, its date and its trailer's first plan, even one that's past its time. Unsafe ones head "Due now": those with a plan first, by when it leaves, and otherwise oldest first. Safe ones follow the jobs in "Coming up", oldest first. Claimed ones head "In the workshop", in that same order.

### Plans
- A trip can't be planned to arrive in the past.
- Plans are listed 24 to a page, by when they leave. The Trips screen has the user's own first two.
- An earlier plan counts in full in a forecast until it's logged or cancelled, even if it's past its time or there has been a service since. On a plan's screen and form, the forecast names and links each one that it counts for the train, if that looks logged or is past its arrival time.
- Logging a trip from its plan uses up the plan. The form for logging a trip offers each plan that has left and has the same driver or a ticked trailer, to whoever may log it.
- A plan that looks logged says so wherever it's listed, including the board and that form. Its screen links to each trip that it looks like, and its driver or a manager can cancel it there.

### Defects
- Anyone can report a defect on a trailer that isn't retired, from its screen or that of a trip that lists it. They say what's wrong in 1 to 200 characters, and choose "Safe to run" or "Unsafe", with neither chosen for them. The form shows the trailer's open defects.
- Anyone can raise an open defect to unsafe. Raising one that's unsafe already does nothing. A reason for lowering or dismissing is 1 to 200 characters. All three are done on the trailer's screen, even if it's retired, and a claimed defect can be raised or lowered.
- Lowering, dismissing, claiming, handing back or signing off is refused if the defect has changed since it was seen. Gaining a repeat is a change.
- A defect that's safe to run stops nothing until it's claimed. It's shown on the trailer's screen, and beside the trailer in a forecast's train and spares.
- A trailer that's off the road reads "Off the road" in the list of trailers, on its screen and wherever trailers are ticked, even if it's also retired. A forecast gives its unsafe defects as the reason that it's no spare, ahead of any other. A trip can still be logged with it.
- A plan that has such a trailer can be changed, swapped or cancelled, and reads "Trailer off the road" on Plans, Trips and its own screen. Its forecast names the defects, shows the jobs that fall due, and doesn't say that this trailer makes the distance, or how far it has left on arrival.
- A repair's sign-off is dated now, needs a note of up to 1,000 characters, closes the defect, and is listed with the other recent sign-offs. Striking it out reopens the defect, unclaimed and as safe or unsafe as it last was.

### Repeats
- On a trailer's screen, even if it's retired, a mechanic or a manager can choose "Same as…" on an open defect, and pick another open defect of that trailer to keep. That one may be claimed, and stays with its mechanic. No reason is asked for, and the choice isn't offered if there's nothing to pick. Marking is refused if either has been closed or has changed since it was seen.
- The repeat is closed for good. It's no longer listed as a defect of its own, has no button, and isn't a sign-off. The kept defect is unsafe if either of them was. If that raises it, it's in the name of whoever marked it, and the form says so first.
- A raising that arrives for a repeat raises the defect that it's now under, in the name of whoever sent it. It's refused if that one has been repaired or dismissed.
- The kept defect has its own wording, reporter and date. Under them, each repeat reads "Also reported by", with its reporter, date and words, oldest report first, and says "Unsafe" if it was when it was marked. That's on the board, the trailer's screen and the forms, and in a forecast's train but not under a spare. A form that's open gains a new repeat, and keeps what was typed.
- If the kept defect is marked as a repeat itself, its repeats go along with it. One repair or dismissal deals with them all, and they're then only in the history. Striking out that repair reopens just the kept defect, with its repeats under it.
