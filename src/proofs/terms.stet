// Lemmas about the days that a buyer has had.
part of terms

// Whatever becomes of an oversize haul, its day is only lost if it would be with no booking. Nor
// does it make the day move the deadline in any other way.
pub proof fn an_oversize_haul_earns_nothing(saved: State, facts: Facts, id: Str, day: Day) {
  require saved.jobs.row((id, day, "hauling")) is some(row) and row.is_oversize
  claim if extension.is_lost(facts, day, haul_on(saved, id, day)) {
    extension.is_lost(facts, day, none)
  }

  claim if extension.is_passed_over(facts, day, booked_on(saved, id, day)) {
    extension.is_passed_over(facts, day, Booked { ..booked_on(saved, id, day), haul: none })
  }
}

// How many of the contract's days before this one are lost.
spec fn days_lost(saved: State, woods: Forest, id: Str, sale: Contract, day: Day) -> Int {
  decreases max(day - sale.first, 0)

  if day <= sale.first { return 0 }
  days_lost(saved, woods, id, sale, day - 1)
    + if is_lost(saved, woods, id, sale, day - 1) { 1 } else { 0 }
}

// How many days after the last as sold, and before this one, the buyer can work and hasn't lost.
spec fn days_given_back(saved: State, woods: Forest, id: Str, sale: Contract, day: Day) -> Int {
  decreases max(day - sale.last, 0)

  if day <= sale.last + 1 { return 0 }
  can_work = woods.sites.get(sale.tract) is some(site)
    and extension.is_workable(Facts { woods, sale, site }, day - 1, booked_on(saved, id, day - 1))
    and not is_lost(saved, woods, id, sale, day - 1)
  days_given_back(saved, woods, id, sale, day - 1) + if can_work { 1 } else { 0 }
}

// In working days, each day that's lost from the term as sold comes back as exactly one that can be
// worked, whatever closures the extension runs into.
pub proof fn each_lost_day_comes_back_once(
  saved: State,
  woods: Forest,
  id: Str,
  sale: Contract,
  day: Day,
) {
  require sale.extension_in is :working_days and woods.sites.has(sale.tract)
  require sale.last < day and not sale.is_closed_by(day)
  claim is_in_term(saved, woods, id, sale, day)
    == (days_given_back(saved, woods, id, sale, day)
      < days_lost(saved, woods, id, sale, sale.last + 1))

  days_had_in_parts(saved, woods, id, sale, day)
}

proof fn days_had_grows(saved: State, woods: Forest, id: Str, sale: Contract, from: Day, to: Day) {
  require from <= to
  claim 0
    <= days_had(saved, woods, id, sale, to) - days_had(saved, woods, id, sale, from)
    <= to - from
  decreases to - from

  if from < to { days_had_grows(saved, woods, id, sale, from, to - 1) }
}

proof fn days_had_in_parts(saved: State, woods: Forest, id: Str, sale: Contract, day: Day) {
  require sale.extension_in is :working_days and woods.sites.has(sale.tract) and sale.first <= day
  claim days_had(saved, woods, id, sale, day)
    == min(day, sale.last + 1)
      - sale.first
      - days_lost(saved, woods, id, sale, min(day, sale.last + 1))
      + days_given_back(saved, woods, id, sale, day)
  decreases day - sale.first

  if sale.first < day { days_had_in_parts(saved, woods, id, sale, day - 1) }
}

// Each day before `end` was either had or is in one of the lists.
proof fn days_add_up(
  saved: State,
  woods: Forest,
  id: Str,
  sale: Contract,
  lost: [Day],
  passed: [Day],
  end: Day,
) {
  require sale.first <= end and extension.is_rising(lost) and extension.is_rising(passed)
  require every day: Day {
    lost.has(day) == (sale.first <= day < end and is_lost(saved, woods, id, sale, day))
  }

  require every day: Day {
    passed.has(day) == (sale.first <= day < end and is_passed_over(saved, woods, id, sale, day))
  }

  claim days_had(saved, woods, id, sale, end) + lost.size + passed.size == end - sale.first
  decreases end - sale.first

  if sale.first < end and lost.has(end - 1) {
    prove lost.last() == end - 1
    days_add_up(saved, woods, id, sale, lost[..lost.size - 1], passed, end - 1)
  } else if sale.first < end and passed.has(end - 1) {
    prove passed.last() == end - 1
    days_add_up(saved, woods, id, sale, lost, passed[..passed.size - 1], end - 1)
  } else if sale.first < end {
    days_add_up(saved, woods, id, sale, lost, passed, end - 1)
  }
}

proof fn term_ends_at_deadline(
  saved: State,
  woods: Forest,
  id: Str,
  sale: Contract,
  granted: Extension,
) {
  require granted.deadline == sale.last + granted.lost.size + granted.passed_over.size
  require extension.is_rising(granted.lost) and extension.is_rising(granted.passed_over)
  require granted.deadline < calendar.last_day or sale.is_closed_by(calendar.last_day)
  require not granted.lost.has(granted.deadline) and not granted.passed_over.has(granted.deadline)
  require every day: Day {
    granted.lost.has(day)
      == (sale.first <= day <= granted.deadline
        and not sale.is_closed_by(day)
        and is_lost(saved, woods, id, sale, day))
  }

  require every day: Day {
    granted.passed_over.has(day)
      == (sale.first <= day <= granted.deadline
        and not sale.is_closed_by(day)
        and is_passed_over(saved, woods, id, sale, day))
  }

  claim every day: Day {
    is_in_term(saved, woods, id, sale, day)
      == (sale.first <= day <= granted.deadline and not sale.is_closed_by(day))
  }

  end = min(granted.deadline, sale.closed_on else granted.deadline)
  if sale.first <= end {
    days_add_up(saved, woods, id, sale, granted.lost, granted.passed_over, end + 1)

    // The count never falls, so the days before this one are in the term too.
    prove is_in_term(saved, woods, id, sale, end)
  }
}

// A day's credit depends on the jobs up to that day, and not on who the buyer is.
pub proof fn credit_carries_over(
  was: State,
  now: State,
  woods: Forest,
  id: Str,
  sale: Contract,
  buyer: Str,
  day: Day,
) {
  require every key: JobKey { day < key.1 or now.jobs.row(key) == was.jobs.row(key) }
  claim credit_for(now, woods, id, Contract { ..sale, buyer }, day)
    == credit_for(was, woods, id, sale, day)
  claim days_had(now, woods, id, Contract { ..sale, buyer }, day)
    == days_had(was, woods, id, sale, day)
  decreases max(day - sale.first, 0)

  if sale.first < day {
    credit_carries_over(was, now, woods, id, sale, buyer, day - 1)
  }
}

// Planning a day doesn't disturb what has been counted before it.
pub proof fn stays_ready(running: Terms, was: State, now: State, woods: Forest, day: Day) {
  require running.is_ready_for(was, woods, day) and now.differs_only_on(day, was)
  claim running.is_ready_for(now, woods, day)
}
