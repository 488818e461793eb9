// Works out how long the stored contracts run.
part proofs/loading, proofs/terms

import ./calendar { Day }
import ./closure { Place, Work }
import ./contract { Contract }
import ./extension { Booked, Bookings, Extension, Facts, Haul, Ledger }
import ./forest { Forest }
import ./job { Job }
import ./road { RoadId, View }
import ./route_finder { Finder }
import ./routing { Trip }
import ./state { JobKey, State }

// What became of the hauling that the contract had booked on this day. A suspended haul that has
// lapsed or is oversize counts as if it had never been booked.
spec fn haul_on(saved: State, id: Str, day: Day) -> Haul? {
  if id.size > Size.max_items() { return none }  // Only a proof's text can be that long.
  row = saved.jobs.row((id, day, "hauling")) else return none
  :hauling(truck) = row.work else return none
  if row.status is not :suspended(_) { return :goes_ahead }
  if row.has_lapsed or row.is_oversize { none } else { :suspended(truck) }
}

spec fn cuts_on(saved: State, id: Str, day: Day) -> Bool {
  id.size <= Size.max_items()
    and saved.jobs.row((id, day, "cutting")) is some(row)
    and row.status is not :suspended(_)
}

pub spec fn booked_on(saved: State, id: Str, day: Day) -> Booked {
  Booked { haul: haul_on(saved, id, day), cuts: cuts_on(saved, id, day) }
}

pub spec fn is_lost(saved: State, woods: Forest, id: Str, sale: Contract, day: Day) -> Bool {
  woods.sites.get(sale.tract) is some(site)
    and extension.is_lost(Facts { woods, sale, site }, day, haul_on(saved, id, day))
}

pub spec fn is_passed_over(saved: State, woods: Forest, id: Str, sale: Contract, day: Day) -> Bool {
  woods.sites.get(sale.tract) is some(site)
    and extension.is_passed_over(Facts { woods, sale, site }, day, booked_on(saved, id, day))
}

// How many days the buyer has had before this one. Those that are lost or passed over don't
// count.
spec fn days_had(saved: State, woods: Forest, id: Str, sale: Contract, day: Day) -> Int {
  decreases max(day - sale.first, 0)

  if day <= sale.first { return 0 }
  is_missed =
    is_lost(saved, woods, id, sale, day - 1) or is_passed_over(saved, woods, id, sale, day - 1)
  days_had(saved, woods, id, sale, day - 1) + if is_missed { 0 } else { 1 }
}

// A contract runs until its buyer has had as many days as they bought, or it's closed out.
pub spec fn is_in_term(saved: State, woods: Forest, id: Str, sale: Contract, day: Day) -> Bool {
  sale.first <= day <= (sale.closed_on else day)
    and days_had(saved, woods, id, sale, day) < sale.last - sale.first + 1
}

// Whether the day is in the term, whether it's lost, and whether it's passed over.
pub spec fn credit_for(
  saved: State,
  woods: Forest,
  id: Str,
  sale: Contract,
  day: Day,
) -> (Bool, Bool, Bool) {
  (
    is_in_term(saved, woods, id, sale, day),
    is_lost(saved, woods, id, sale, day),
    is_passed_over(saved, woods, id, sale, day),
  )
}

fn haul_of(row: Job) -> Haul? {
  :hauling(truck) = row.work else return none
  if row.goes_ahead() { return :goes_ahead }
  if row.has_lapsed or row.is_oversize { none } else { :suspended(truck) }
}

pub fn read_booked(saved: State, id: Str, day: Day) -> Booked {
  claim result == booked_on(saved, id, day)

  Booked {
    haul: saved.jobs.read((id, day, "hauling"), row => haul_of(row)) else none,
    cuts: saved.jobs.read((id, day, "cutting"), row => row.goes_ahead()) == true,
  }
}

fn bookings_of(saved: State, id: Str) -> Bookings {
  claim every day: Day { result.on(day) == booked_on(saved, id, day) }

  var found = Bookings {}
  for row in saved.jobs.all().under(id) {
    invariant every day: Day {
      found.hauls.get(day)
        == if _rest.rows_left().has((id, day, "hauling")) { none } else { haul_on(saved, id, day) }
    }

    invariant every day: Day {
      found.cut_days.has(day)
        == (not _rest.rows_left().has((id, day, "cutting")) and cuts_on(saved, id, day))
    }

    (_, day, kind) = row.key()
    if kind == "hauling" and haul_of(row.value()) is some(haul) { found.hauls[day] = haul }
    if kind == "cutting" and row.value().goes_ahead() { found.cut_days.add(day) }
  }

  found
}

pub fn extension_of(saved: State, woods: Forest, id: Str, sale: Contract) -> Extension {
  proved require saved.is_shown_by(woods, sale.first)
  claim result.deadline == sale.last + result.lost.size + result.passed_over.size
  claim extension.is_rising(result.lost) and extension.is_rising(result.passed_over)

  // The deadline that the buyer is shown is the last day that `Terms.includes` admits.
  claim every day: Day {
    is_in_term(saved, woods, id, sale, day)
      == (sale.first <= day <= result.deadline and not sale.is_closed_by(day))
  }

  claim every day: Day {
    result.lost.has(day)
      == (is_in_term(saved, woods, id, sale, day) and is_lost(saved, woods, id, sale, day))
  }

  claim every day: Day {
    result.passed_over.has(day)
      == (is_in_term(saved, woods, id, sale, day) and is_passed_over(saved, woods, id, sale, day))
  }

  facts = Facts { woods, sale, site: woods.sites[sale.tract] }
  granted = extension.of(facts, bookings_of(saved, id))
  proof term_ends_at_deadline(saved, woods, id, sale, granted)
  granted
}

// Follows contracts through the days, in order. Whether a day is in a contract's term depends only
// on the days before it, so ask about a day once those have been planned.
pub type Terms { ledgers: Map<Text, Ledger> = Map(), finder: Finder = Finder() }

pub fn Terms.new() -> Terms { Terms {} }

// The ledger has counted some of the contract's days as they now stand.
spec fn is_right(ledger: Ledger, saved: State, woods: Forest, id: Str, sale: Contract) -> Bool {
  ledger.next - sale.first - ledger.lost.size - ledger.passed_over.size
      == days_had(saved, woods, id, sale, ledger.next)
    and sale.first <= ledger.next
}

// Every count is up to date, and none has gone past the start of `day`.
pub spec fn Terms.is_ready_for(self, saved: State, woods: Forest, day: Int) -> Bool {
  every id, ledger in @ledgers {
    ledger.next <= day
      and saved.contracts.row(id) is some(sale)
      and is_right(ledger, saved, woods, id, sale)
  }
}

pub fn Terms.includes(
  edit self,
  saved: State,
  woods: Forest,
  id: Str,
  sale: Contract,
  day: Day,
) -> Bool {
  proved require saved.is_shown_by(woods, sale.first) and saved.contracts.row(id) == sale
  proved require @is_ready_for(saved, woods, day)
  claim result == is_in_term(saved, woods, id, sale, day)
  claim @is_ready_for(saved, woods, day)

  if day <= sale.last { return sale.first <= day and not sale.is_closed_by(day) }

  edit ledger = @ledgers.get_or_insert(id, Ledger(sale))
  if day < ledger.next { panic("days are asked about in order") }
  facts = Facts { woods, sale, site: woods.sites[sale.tract] }
  while ledger.next < day and ledger.is_running(sale) {
    invariant ledger.next <= day and is_right(ledger, saved, woods, id, sale)

    ledger.count_day(facts, read_booked(saved, id, ledger.next), edit @finder)
  }

  proof days_had_grows(saved, woods, id, sale, ledger.next, day)
  ledger.is_running(sale)
}

// Whether each of these jobs is suspended as outside its contract exactly if it is outside.
pub fn are_kept_by(saved: State, take keys: List<JobKey>) -> Bool {
  if keys.is_empty() { return true }
  var sales = Map<Text, Contract>(), since = calendar.last_day
  for (id, _, _) in keys {
    invariant every known, sale in sales {
      since <= sale.first and saved.contracts.row(known) == sale
    }

    if sales.has(id) { continue }
    sale = saved.contracts.get(id) else return false
    since = min(since, sale.first)
    sales[id] = sale
  }

  woods = saved.forest_from(since)
  var running = Terms()
  keys.sort_by_int(key => key.1)
  for at, key in keys {
    invariant at == keys.size or running.is_ready_for(saved, woods, keys[at].1)

    (id, day, _) = key
    is_outside = saved.jobs.read(key, row => row.status is :suspended(:outside_contract)) == true
    if is_outside == running.includes(saved, woods, id, sales[id], day) { return false }
  }

  true
}
