// A repeating job, and how close it is to falling due.
import calls { CallError }
import ./trailer_details { UnloggedKm }

pub type JobTitle = Text
  where not it.is_blank() and it.char_count() <= 60, "Name the job, in up to 60 characters."

pub type Interval = Int where 1 <= it <= 9_999_999, "Enter whole kilometres, from 1 to 9,999,999."

pub type ServiceNote = Text where it.char_count() <= 1_000, "Keep the note to 1,000 characters."

// The code of the refusal that asks about the trips since a job was claimed.
pub const unconfirmed_trips = "unconfirmed_trips"

// `last_done` and `unlogged_km` give the count its start, until there's a later sign-off.
pub data Schedule {
  title: JobTitle,
  every_km: Interval,
  last_done: Moment,
  unlogged_km: UnloggedKm = 0,
}

// The code of the refusal below.
pub const signed_off = "signed_off"

// Refuses a change to `last_done` or `unlogged_km`, while the job counts from a sign-off.
pub fn signed_off_refusal() -> CallError {
  calls.invalid(
    "This job has been signed off, and counts from then. Its “Last done” and extra km can't be changed. Save again to keep any other change."
  ).with_code(signed_off)
}

// `run_km` is how far the trailer has gone since the job was last done.
pub data Wear { every_km: Interval, run_km: Int }

pub type Urgency = due | soon | fine

pub fn Wear.km_left(self) -> Int { @every_km - @run_km }

pub fn Wear.urgency(self) -> Urgency {
  claim (result == :due) == (@run_km >= @every_km)

  if @km_left() <= 0 { return :due }
  if @km_left() <= @every_km / 10 { :soon } else { :fine }
}

expect [0, 899, 900, 999, 1_000, 5_000].map(run_km => Wear { every_km: 1_000, run_km }.urgency())
  == [:fine, :fine, :soon, :soon, :due, :due]
