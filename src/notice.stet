// How long before a payment we want to be reminded of it.

pub const max_days = 30

// A number of working days.
pub type NoticeDays = Int where 0 <= it <= max_days, "must be from 0 to 30"
