// Checks the dates that requests give.
import error
import time { Date }
import /src/calendar { Day }

// Nothing is recorded more than about 30 years ahead, which limits how far an extension can run.
const max_days_ahead = 11_000

// Returns the day for a date that may not be in the past, since the past has been settled.
pub fn upcoming(field: Str, date: Date, today: Day, max_ahead: Int = max_days_ahead) -> Day {
  claim if succeeds { today <= result <= today + max_ahead }

  day = date.day_number()
  if day < today {
    fail error.with_field(error.bad_request("is in the past", code: "in_the_past"), field)
  }

  if day - today > max_ahead {
    fail error.with_field(error.bad_request("is too far ahead", code: "too_far_ahead"), field)
  }

  day
}

pub fn check_order(first: Day, last: Day) {
  claim succeeds == (first <= last)

  error.check(first <= last, "the last day is before the first", code: "ends_before_start")
}
