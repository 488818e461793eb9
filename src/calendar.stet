// Days in the forest's own time zone. They're numbers everywhere but in requests and replies.
import settings
import time { Date }
import tzdata
import zone { Zone }

pub type Day = time.DayNumber

pub const last_day: Day = 2_932_896  // 9999-12-31

pub fn date(day: Day) -> Date { Date.from_day_number(day) }

pub fn zone_from_settings() -> Zone {
  settings.parsed("TIME_ZONE", name => tzdata.load(name), "a time zone such as America/Denver")
    else Zone.new_utc()
}

// Returns the day that it is in the forest at this moment.
pub fn day_at(now: Moment) -> Day { settings.Given<Zone>.get().to_local(now).date.day_number() }
