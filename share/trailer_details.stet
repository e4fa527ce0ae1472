// What the manager says about a trailer. A form shows the message that follows each `where`.

pub type FleetNumber = Text
  where not it.is_blank() and it.char_count() <= 12, "Enter a fleet number of up to 12 characters."

pub type Description = Text where it.char_count() <= 80, "Keep this to 80 characters."

// A distance that was run without being logged here.
pub type UnloggedKm = Int where 0 <= it <= 9_999_999, "Enter whole kilometres, from 0 to 9,999,999."

pub table Kind | label: Str {
  flat_top     | "Flat top"
  curtainsider | "Curtainsider"
  fridge       | "Fridge van"
  tanker       | "Tanker"
  livestock    | "Stock crate"
  side_tipper  | "Side tipper"
  dolly        | "Dolly"
  other        | "Other"
}

pub data TrailerDetails {
  number: FleetNumber,
  kind: Kind = :flat_top,
  description: Description = "",
  starting_km: UnloggedKm = 0,
}

pub table Condition | label: Str {
  off_the_road      | "Off the road"
  due               | "Job due"
  soon              | "Coming up"
  fine              | "Up to date"
  no_jobs           | "No jobs set"
  retired           | "Retired"
}
