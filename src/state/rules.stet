// The rules that every change to the tables has to pass.
part of state

import server/saved_state { Tx }
import /src/access { Role }
import /src/closure { Lift }
import /src/road { Revision }
import /src/terms

pub State is saved_state.Stored {
  keeps_members = true

  fn rules(before: State, after: State, edit tx: Tx) {
    // A new table won't compile until it's listed here.
    State { tracts, roads, closures, contracts, jobs, kept_roads, last_serial: _ } = after

    is_office = tx.role >= Role.office.rank
    office_records = tracts.all_changes(before.tracts, (_, _, _) => is_office)
      and roads.all_changes(before.roads, (_, _, _) => is_office)
      and contracts.all_changes(before.contracts, (_, _, _) => is_office)
    tx.guard_rule("only the office records tracts, roads and sales", office_records)

    sales_are_final =
      contracts.all_changes(before.contracts, (_, was, now) => keeps_terms(was, now))
    kept_sales = tx.keeps_rule("a contract's terms never change", sales_are_final)
    proved require kept_sales

    sold_tracts_are_fixed = tracts.all_changes(before.tracts, (name, _, _) => {
      contracts.count_by(it => it.tract, name) == 0
    })

    tx.guard_rule(
      "a sold tract never changes",
      sold_tracts_are_fixed,
      message: "That tract has been sold.",
    )

    staff_close = closures.all_changes(before.closures, (_, _, now) => {
      access.may_manage(tx.role, now else return true)
    })

    kept_staff_close = tx.keeps_rule("only staff post and lift closures", staff_close)
    proved require kept_staff_close

    keeps_history = roads.all_changes(before.roads, (_, was, now) => only_adds_revisions(was, now))
      and closures.all_changes(before.closures, (_, was, now) => only_adds_lifts(was, now))
    kept_history = tx.keeps_rule("the forest's past is never rewritten", keeps_history)
    proved require kept_history

    kept_numbering =
      tx.keeps_rule("each record gets a new serial number", is_numbered(before, after))
    proved require kept_numbering

    today = calendar.day_at(tx.now)
    tx.guard_rule("nothing is backdated", spares_the_past(before, after, today))

    buyers_book = jobs.all_changes(before.jobs, ((id, _, _), was, now) => {
      sale = contracts.get(id) else return false
      row = now else return sale.buyer == tx.user_id or is_office

      // If the clock is set back, a job that's replanned may still have a former buyer.
      if is_same_booking(was, row) { return row.buyer == sale.buyer or row.buyer == was?.buyer }
      sale.buyer == tx.user_id and (row.buyer, row.tract) == (sale.buyer, sale.tract)
    })

    tx.guard_rule("only a contract's buyer books, and only they or the office cancel", buyers_book)

    bookings_follow = contracts.all_changes(before.contracts, (id, was, now) => {
      buyer = now?.buyer else return true
      was?.buyer == buyer
        or jobs.all().under(id).from((id, today)).values().all(it => it.buyer == buyer)
    })

    tx.guard_rule("an assigned contract's bookings go with it", bookings_follow)

    oversize_is_marked = jobs.all_changes(before.jobs, ((id, _, _), was, now) => {
      row = now else return true
      is_same_booking(was, row) or contracts.get(id)?.is_exceeded_by(row.work) == row.is_oversize
    })

    tx.guard_rule("a booking is marked as oversize exactly if it is", oversize_is_marked)

    days = affected_days(before, after)
    tx.guard_rule("booked work is safe", are_sound(after, days))

    roads_stay = kept_roads.all_changes(before.kept_roads, (day, _, _) => day == today)
      and (not days.has(today) or leaves_roads_with_buyers(before, after, today))
    tx.guard_rule("a single-operator road stays with its buyer all day", roads_stay)

    keeps_to_terms = terms.are_kept_by(after, jobs_to_recount(before, after))
    tx.guard_rule("work is within its contract's term, or is suspended for that", keeps_to_terms)

    tx.guard_rule(
      "a haul only earns by being stopped if the forest stops it",
      earns_fairly(before, after),
    )
  }
}

// The serial numbers that one change gave out.
data Issued { after: Serial, through: Serial }

fn Issued.has(self, serial: Serial) -> Bool { @after < serial <= @through }

// Serial numbers are all that says whether a closure was posted before a sale.
fn is_numbered(before: State, after: State) -> Bool {
  issued = Issued { after: before.last_serial, through: after.last_serial }
  issued.after <= issued.through
    and after.contracts.all_new_values(before.contracts, it => it.sold, it => issued.has(it))
    and after.closures.all_new_values(before.closures, it => it.posted, it => issued.has(it))
    and after.closures.all_changes(before.closures, (_, was, now) => {
      new_lifts(was, now).all(it => issued.has(it.serial))
    })
    and after.roads.all_changes(before.roads, (_, was, now) => {
      new_revisions(was, now).all(it => issued.has(it.serial))
    })
}

// Extensions are counted afresh each time, so a change to a past day would change its credit.
fn spares_the_past(before: State, after: State, today: Day) -> Bool {
  after.contracts.all_new_values(before.contracts, it => it.first, day => today <= day)
    and after.contracts.all_changes(
      before.contracts,
      (_, _, now) => today <= (now?.closed_on else today),
    )
    and after.closures.all_new_values(before.closures, it => it.first, day => today <= day)
    and after.closures.all_changes(before.closures, (_, was, now) => {
      new_lifts(was, now).all(it => today <= it.from)
    })
    and after.roads.all_changes(before.roads, (_, was, now) => {
      new_revisions(was, now).all(it => today <= it.since)
    })
    and after.jobs.all_changes(before.jobs, ((_, day, _), _, _) => today <= day)
}

fn new_revisions(before: Road?, after: Road?) -> [Revision] {
  now = after else return []
  now.revisions[min(before?.revisions.size else 0, now.revisions.size)..]
}

fn new_lifts(before: Closure?, after: Closure?) -> [Lift] {
  now = after else return []
  now.lifts[min(before?.lifts.size else 0, now.lifts.size)..]
}

fn only_adds_revisions(before: Road?, after: Road?) -> Bool {
  was = before else return true
  now = after else return false
  was == Road { ..now, revisions: now.revisions.first_items(was.revisions.size) }
}

fn only_adds_lifts(before: Closure?, after: Closure?) -> Bool {
  was = before else return true
  now = after else return false
  was == Closure { ..now, lifts: now.lifts.first_items(was.lifts.size) }
}

// An open contract may be assigned or closed out.
fn keeps_terms(before: Contract?, after: Contract?) -> Bool {
  was = before else return true
  now = after else return false
  was == Contract { ..now, buyer: was.buyer, closed_on: none }
}

// The job has only been replanned, or gone to another buyer.
fn is_same_booking(before: Job?, now: Job) -> Bool {
  before is some(was)
    and was == Job { ..now, buyer: was.buyer, status: was.status, has_lapsed: was.has_lapsed }
}

// Unless the change posts a closure, or surveys or retires a road, each job that it stops has
// lapsed.
fn earns_fairly(before: State, after: State) -> Bool {
  is_forests_doing = not after.closures.all_changes(before.closures, (_, was, _) => was is not none)
    or not after.roads.all_changes(before.roads, (_, _, _) => false)
  is_forests_doing or after.jobs.all_changes(before.jobs, (_, was, now) => {
    row = now else return true
    row.goes_ahead()
      or row.has_lapsed
      or (was is some(it) and not it.goes_ahead() and not it.has_lapsed)
  })
}

// The days whose jobs this change could have made unsafe.
fn affected_days(before: State, after: State) -> List<Day> {
  var days = Set<Day>()
  _ = after.jobs.all_changes(before.jobs, ((_, day, _), _, _) => {
    days.add(day)
    true
  })

  _ = after.kept_roads.all_changes(before.kept_roads, (day, _, _) => {
    days.add(day)
    true
  })

  _ = after.closures.all_changes(before.closures, (_, _, now) => {
    if now is some(row) { days.extend(after.booked_days(row.first, row.last)) }
    true
  })

  _ = after.roads.all_changes(before.roads, (_, _, now) => {
    if now?.revisions.last() is some(revision) {
      days.extend(after.booked_days(revision.since, calendar.last_day))
    }

    true
  })

  days.keys()
}

fn are_sound(state: State, days: [Day]) -> Bool {
  woods = state.forest_from(days.min() else return true)
  days.all(day => state.holds_in(woods, View.latest(day)) is not none)
}

// Whoever had a road today still has it, unless buyers may now share it.
fn leaves_roads_with_buyers(before: State, after: State, today: Day) -> Bool {
  (woods, view) = (after.forest_from(today), View.latest(today))
  had = before.holds_in(before.forest_from(today), view) else return false
  has = after.holds_in(woods, view) else return false
  had.all((id, buyer) => has.get(id) == buyer or not woods.is_single_operator(id, view))
}

// The jobs that this change could have put in or out of their contracts' terms. Those are the ones
// that it edited, and those that depend on an extension that it could have moved.
fn jobs_to_recount(before: State, after: State) -> List<JobKey> {
  var keys = Set<JobKey>(), moved = Set<Text>(), changed_days = List<Day>()
  _ = after.jobs.all_changes(before.jobs, (key, _, now) => {
    if now is not none { keys.add(key) }
    moved.add(key.0)
    true
  })

  _ = after.contracts.all_changes(before.contracts, (id, _, _) => {
    moved.add(id)
    true
  })

  _ = after.closures.all_changes(before.closures, (_, was, now) => {
    if now is some(row) {
      changed_days.push(if was is none { row.first } else { row.lifted_from() else row.first })
    }

    true
  })

  _ = after.roads.all_changes(before.roads, (_, _, now) => {
    if now?.revisions.last() is some(revision) { changed_days.push(revision.since) }
    true
  })

  if changed_days.min() is some(day) {
    moved.extend(after.contracts_beyond(day).map(((id, _)) => id))
  }

  for id in moved {
    sale = after.contracts.get(id) else continue
    last_sure_day = min(sale.last, sale.closed_on else sale.last)
    keys.extend(after.jobs.all().under(id).after((id, last_sure_day)).keys())
  }

  keys.keys()
}
