// A search's work grows with its words times the rows, so it has to be short.
import calls

pub const too_long = "Keep the search to 200 characters."

pub fn is_too_long(search: Str) -> Bool { search.char_count() > 200 }

pub fn check_length(search: Str) {
  claim succeeds == (search.char_count() <= 200)

  if is_too_long(search) { fail calls.invalid(too_long) }
}
