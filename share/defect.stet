// What people say about a defect. A form shows the message that follows each `where`.

pub type Fault = Text
  where not it.is_blank() and it.char_count() <= 200, "Say what's wrong, in up to 200 characters."

pub type Reason = Text
  where not it.is_blank() and it.char_count() <= 200, "Give a reason, in up to 200 characters."

pub type RepairNote = Text
  where not it.is_blank() and it.char_count() <= 1_000,
    "Say what was done, in up to 1,000 characters."

// What a trailer's history says of a defect, apart from its repairs.
pub table Happening | label: Str {
  reported_safe     | "Reported as safe to run"
  reported_unsafe   | "Reported as unsafe"
  raised            | "Raised to unsafe"
  lowered           | "Lowered to safe"
  dismissed         | "Dismissed"
  marked_as_repeat  | "Marked as a repeat"
}

pub table Severity | label: Str {
  safe             | "Safe to run"
  unsafe           | "Unsafe"
}
