// Lemmas about the days that a buyer has had.
part of terms

proof fn days_had_grows(saved: State, woods: Forest, id: Str, sale: Contract, from: Day, to: Day) {
  require from <= to
  claim 0
    <= days_had(saved, woods, id, sale, to) - days_had(saved, woods, id, sale, from)
    <= to - from
  decreases to - from

  if from < to { days_had_grows(saved, woods, id, sale, from, to - 1) }
}

spec fn is_rising(days: [Day]) -> Bool {
  every i, day in days {
    every earlier in days[..i] { earlier < day }
  }
}

// Each day before `end` was either had or is in the list.
proof fn days_add_up(saved: State, woods: Forest, id: Str, sale: Contract, lost: [Day], end: Day) {
  require sale.first <= end and is_rising(lost)
  require every day: Day {
    lost.has(day) == (sale.first <= day < end and is_lost(saved, woods, id, sale, day))
  }

  claim days_had(saved, woods, id, sale, end) + lost.size == end - sale.first
  decreases end - sale.first

  if sale.first < end and lost.has(end - 1) {
    prove lost.last() == end - 1
    days_add_up(saved, woods, id, sale, lost[..lost.size - 1], end - 1)
  } else if sale.first < end {
    days_add_up(saved, woods, id, sale, lost, end - 1)
  }
}

proof fn term_ends_at_deadline(
  saved: State,
  woods: Forest,
  id: Str,
  sale: Contract,
  granted: Extension,
) {
  require granted.deadline == sale.last + granted.lost.size and is_rising(granted.lost)
  require granted.deadline < calendar.last_day or sale.is_closed_by(calendar.last_day)
  require every earlier_count, day in granted.lost { day <= sale.last + earlier_count }
  require every day: Day {
    granted.lost.has(day)
      == (sale.first <= day <= granted.deadline
        and not sale.is_closed_by(day)
        and is_lost(saved, woods, id, sale, day))
  }

  claim every day: Day {
    is_in_term(saved, woods, id, sale, day)
      == (sale.first <= day <= granted.deadline and not sale.is_closed_by(day))
  }

  end = min(granted.deadline, sale.closed_on else granted.deadline)
  if sale.first <= end {
    days_add_up(saved, woods, id, sale, granted.lost, end + 1)

    // The count never falls, so the days before this one are in the term too.
    prove is_in_term(saved, woods, id, sale, end)
  }
}

// Planning a day doesn't disturb what has been counted before it.
pub proof fn stays_ready(running: Terms, was: State, now: State, woods: Forest, day: Day) {
  require running.is_ready_for(was, woods, day) and now.differs_only_on(day, was)
  claim running.is_ready_for(now, woods, day)
}
