// Books days in the stored schedule, and keeps it right as the forest changes.
import ./calendar { Day }
import ./closure { Work, WorkKind }
import ./contract { Contract }
import ./dispatch { Wish }
import ./forest { Forest }
import ./job { Cause, Job, Obstacle, Status }
import ./road { View }
import ./route_finder { Finder }
import ./state { JobKey, State }
import ./terms { Terms }

pub type Outcome = booked | already_booked | blocked(Obstacle)

// Books each day from `first` through `last` that can be worked, and returns what became of each.
// A day that's suspended is replaced if the new work fits, as it may with a lighter truck.
pub fn book(
  edit saved: State,
  id: Str,
  sale: Contract,
  work: Work,
  first: Day,
  last: Day,
) -> List<(Day, Outcome)> {
  proved require saved.contracts.row(id) == sale

  woods = saved.forest_from(sale.first)
  wish = Wish { buyer: sale.buyer, tract: sale.tract, work, serial: saved.next_serial() }
  var outcomes = List<(Day, Outcome)>(), finder = Finder(), running = Terms()
  for day in first..=last {
    outcomes.push(
      (day, book_day(edit saved, woods, id, sale, day, wish, edit running, edit finder))
    )
  }

  // A day that's worked after all may no longer be lost or passed over, which brings the deadline
  // forward.
  sweep(edit saved, Change { cause: :contracts, first, replans_through: none, moved: [id] })
  outcomes
}

fn book_day(
  edit saved: State,
  woods: Forest,
  id: Str,
  sale: Contract,
  day: Day,
  wish: Wish,
  edit running: Terms,
  edit finder: Finder,
) -> Outcome {
  proved require saved.is_shown_by(woods, sale.first) and saved.contracts.row(id) == sale
  proved require running.is_ready_for(saved, woods, day)
  claim (result is :blocked(:outside_contract))
    == not terms.is_in_term(old saved, woods, id, sale, day)
  claim result is :booked or identical(saved, old saved)
  claim if result is :booked {
    saved.jobs.row((id, day, wish.work.kind().name)) is some(row)
      and row.goes_ahead()
      and row.work == wish.work
      and row.is_oversize == (row.work is :hauling(truck) and sale.truck < truck)
  }

  claim saved.differs_only_on(day, old saved) and running.is_ready_for(saved, woods, day)

  if not running.includes(saved, woods, id, sale, day) { return :blocked(:outside_contract) }
  key = (id, day, wish.work.kind().name)
  if saved.jobs.get(key)?.goes_ahead() == true { return :already_booked }
  (kept, booked) = (saved.kept_on(day), saved.jobs_on(day))
  added = dispatch.fit(woods, View.latest(day), kept, booked, wish, edit finder) catch obstacle {
    return :blocked(obstacle)
  }

  saved.jobs.put(key, Job { ..added, is_oversize: sale.is_exceeded_by(wish.work) })
  proof terms.stays_ready(running, old saved, saved, woods, day)
  :booked
}

// Removes a contract's jobs of these kinds from `first` through `last`, and offers their roads to
// the jobs that are waiting for them.
pub fn cancel(edit saved: State, id: Str, kinds: [WorkKind], first: Day, last: Day) {
  for key in saved.jobs.all().from((id, first)).through((id, last)).keys() {
    if kinds.any(kind => kind.name == key.2) { saved.jobs.remove(key) }
  }

  sweep(edit saved, Change { cause: :contracts, first, replans_through: last, moved: [id] })
}

// Gives a contract to a buyer, along with its jobs from today on. Those days are replanned, since
// that changes which hauls may share a single-operator road.
pub fn assign(edit saved: State, id: Str, sale: Contract, buyer: Str, today: Day) {
  proved require saved.contracts.row(id) == sale
  claim buyer != sale.buyer or identical(saved, old saved)

  // It isn't a new sale: the terms and the forest stay as they are, and so does what was known.
  claim saved.contracts.row(id) == Contract { ..sale, buyer }
  claim identical(saved.closures, (old saved).closures)
    and identical(saved.roads, (old saved).roads)
    and identical(saved.tracts, (old saved).tracts)

  // Each day that has passed keeps its jobs and its credit.
  claim every key: JobKey {
    today <= key.1 or saved.jobs.row(key) == (old saved).jobs.row(key)
  }

  claim every woods: Forest, day: Day {
    if day < today {
      terms.credit_for(saved, woods, id, Contract { ..sale, buyer }, day)
        == terms.credit_for(old saved, woods, id, sale, day)
    }
  } by {
    if day < today {
      terms.credit_carries_over(old saved, saved, woods, id, sale, buyer, day)
    }
  }

  if buyer == sale.buyer { return }
  keep_roads(edit saved, View.latest(today))
  saved.contracts.put(id, Contract { ..sale, buyer })
  keys = saved.jobs.all().under(id).keys().filter(key => today <= key.1)
  spec assigned = saved
  for key in keys {
    invariant saved.differs_only_from(today, assigned)

    _ = saved.jobs.update(key, row => { row.buyer = buyer })
  }

  if keys.last() is some((_, last, _)) {
    sweep(edit saved, Change {
      cause: :contracts,
      first: today,
      replans_through: last,
      moved: [id],
    })
  }
}

// Replans the booked days from `first` through `last`, after the latest record has changed what's
// open on them.
pub fn settle(edit saved: State, today: Day, first: Day, last: Day) {
  // If a survey has just made a road single-operator, it's nobody's yet.
  if first == today { keep_roads(edit saved, saved.previous_view(today)) }
  moved = saved.contracts_beyond(first).map(((id, _)) => id)
  sweep(edit saved, Change { cause: :forest, first, replans_through: last, moved })
}

// Keeps each single-operator road for the buyer who has it, since their truck may be on it whatever
// becomes of the haul. This has to come before anything that may take a haul off a road today, and
// `view` is today's forest as those hauls were planned.
fn keep_roads(edit saved: State, view: View) {
  today = view.day
  if saved.booked_days(today, today).is_empty() { return }
  holds = saved.holds_in(saved.forest_from(today), view) else panic("only sound plans are saved")
  if holds != saved.kept_on(today) { saved.kept_roads.put(today, holds) }
}

// What a sweep follows up. It affects no day before `first`.
//
// From `first` through `replans_through`, it may have changed what's open or who has which road, so
// each of those days is replanned. That's none for a booking, whose jobs were fitted in among the
// others. Any other day is only replanned if one of its jobs enters or leaves its term.
//
// `moved` has the contracts whose deadlines it may have moved.
data Change { cause: Cause, first: Day, replans_through: Day?, moved: List<Text> }

// Goes through the booked days, replans those that need it, and keeps each job within its
// contract's term.
//
// A moved deadline can free a road, which lets another buyer haul, which moves their deadline in
// turn. But each such step only affects later days, so one pass in order of days is enough.
fn sweep(edit saved: State, change: Change) {
  claim saved.differs_only_from(change.first, old saved)

  Change { cause, first, replans_through, moved } = change
  sales = Map.of_pairs(saved.contracts_beyond(first))
  since = min(first, sales.values().map(sale => sale.first).min() else first)
  woods = saved.forest_from(since)
  var suspects = Set.of(moved), running = Terms(), finder = Finder()
  days = saved.booked_days(first, calendar.last_day)
  for at, day in days {
    invariant saved.is_shown_by(woods, since) and saved.differs_only_from(first, old saved)
    invariant at == days.size or running.is_ready_for(saved, woods, days[at])

    var needs_replan = replans_through is some(last) and day <= last
    for id in suspects {
      invariant saved.is_shown_by(woods, since) and saved.differs_only_from(first, old saved)
      invariant running.is_ready_for(saved, woods, day)

      sale = sales.get(id) else continue
      if day <= sale.last or saved.jobs.count_under((id, day)) == 0 { continue }
      is_in_term = running.includes(saved, woods, id, sale, day)
      spec before = saved
      if mark_term(edit saved, id, day, is_in_term) { needs_replan = true }
      proof terms.stays_ready(running, before, saved, woods, day)
    }

    if needs_replan {
      spec before = saved
      suspects.extend(replan_day(edit saved, woods, day, cause, edit finder))
      proof terms.stays_ready(running, before, saved, woods, day)
    }
  }
}

// Suspends a contract's jobs on a day that it no longer has, or puts them back in line for roads on
// one that it has again. Returns whether any changed.
fn mark_term(edit saved: State, id: Str, day: Day, is_in_term: Bool) -> Bool {
  claim saved.differs_only_on(day, old saved)

  var has_changed = false
  for (key, planned) in saved.jobs.all().under((id, day)).to_list() {
    was_in_term = planned.status is not :suspended(:outside_contract)
    if was_in_term == is_in_term { continue }

    status: Status = if is_in_term { job.awaiting_replan } else { :suspended(:outside_contract) }
    _ = saved.jobs.update(key, row => row.set_status(status, :contracts))
    has_changed = true
  }

  has_changed
}

// Returns the contracts whose jobs changed.
fn replan_day(
  edit saved: State,
  woods: Forest,
  day: Day,
  cause: Cause,
  edit finder: Finder,
) -> List<Text> {
  claim saved.differs_only_on(day, old saved)

  keys = saved.job_keys_on(day)
  var jobs = saved.jobs_on(day), changed = List<Text>()
  dispatch.replan(woods, View.latest(day), saved.kept_on(day), edit jobs, edit finder)
  for at, planned in jobs {
    if saved.jobs.read(keys[at], row => row.status != planned.status) == true {
      _ = saved.jobs.update(keys[at], row => row.set_status(planned.status, cause))
      changed.push(keys[at].0)
    }
  }

  changed
}
