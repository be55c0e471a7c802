// The dates that the almanac covers.
import time

pub const first_year = 1970
pub const last_year = 2099

// A search looks at every day on record, so this also bounds its work.
pub type Day = time.Date
  where first_year <= it.year <= last_year, "Choose a date from 1970 to 2099."

pub type Year = Int where first_year <= it <= last_year, "Choose a year from 1970 to 2099."
