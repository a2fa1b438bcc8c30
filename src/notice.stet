// How long before a payment we want to be reminded of it.

pub const max_days = 30

// A number of working days.
pub type NoticeDays = Int where 0 <= it <= max_days, "must be from 0 to 30"

// What an order asks for.
pub type Notice = days(NoticeDays) | office_default

// Reads `3 working days`, `1 working day` or `default`.
pub fn Notice.parse(text: Str) -> Notice? {
  match text.lower_ascii().words().list() {
    ["default"] => :office_default
    [count, "working", "day" | "days"] => :days(try NoticeDays.of(try count.parse_digits(10)))
    else => none
  }
}
