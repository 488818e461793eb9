// A stretch of the calendar that comes round every year.
import json { Json }
import time { Date }
import ./calendar { Day }

// A day of any year, written as 03-15.
pub data MonthDay { month: time.Month, day: time.Day }
pub MonthDay is Ordered

pub MonthDay is Shown {
  fn text(self) -> Text { "{@month.zero_pad(2)}-{@day.zero_pad(2)}" }
}

pub MonthDay is FromText {
  misfit = "must be a month and a day, such as 03-15"

  // 2000 was a leap year, so 02-29 can be read.
  fn read(text: Str) -> MonthDay? { month_day(try Date.parse("2000-{text}")) }
}

fn month_day(date: Date) -> MonthDay { MonthDay { month: date.month, day: date.day } }

// Both ends are included. If `through` is earlier than `from`, the season spans the new year.
pub data Season { from: MonthDay, through: MonthDay }
pub Season is Json

// How far it is from one day of the year forward to another, on a dial of 12 months of 31 days.
spec fn steps(from: MonthDay, month: Int, day: Int) -> Int {
  (31 * (month - from.month) + day - from.day).floor_mod(12 * 31)
}

// Going forward from the season's start, this date comes no later than the season's end.
pub spec fn Season.spans(self, date: Date) -> Bool {
  steps(@from, date.month, date.day) <= steps(@from, @through.month, @through.day)
}

pub fn Season.has(self, day: Day) -> Bool {
  claim result == @spans(Date.from_day_number(day))

  at = month_day(calendar.date(day))
  if @from <= @through { @from <= at <= @through } else { @from <= at or at <= @through }
}
