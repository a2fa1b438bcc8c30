import time { Date }
import ./amount { Amount }

pub fn day(text: Str) -> Date { Date.parse(text) else panic("a test's date is valid") }

pub fn money(text: Str) -> Amount { Amount.parse(text) else panic("a test's amount is valid") }
