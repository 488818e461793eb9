// Returns the days of `year` that are in the season.
fn days_in(year: Int, from: Str, through: Str) -> List<Text> {
  season = json.decode<Season>(json.object().put("from", from).put("through", through).finish())
  first = Date.of(year, 1, 1) else panic("that's a date")
  last = Date.of(year, 12, 31) else panic("that's a date")
  first.through(last).filter(date => season.has(date.day_number())).map(it => "{month_day(it)}")
}

expect days_in(2027, "03-30", "04-01") == ["03-30", "03-31", "04-01"]
expect days_in(2027, "07-04", "07-04") == ["07-04"]
expect days_in(2027, "12-30", "01-02") == ["01-01", "01-02", "12-30", "12-31"]
expect days_in(2027, "02-28", "02-29") == ["02-28"]
expect days_in(2028, "02-28", "02-29") == ["02-28", "02-29"]
expect days_in(2027, "02-29", "03-01") == ["03-01"]
expect days_in(2028, "03-01", "02-29").size == 366
expect days_in(2027, each("02-30", "13-01", "3-1", ""), "04-01") fails json.Error { .. }
