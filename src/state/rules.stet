// The rules that every change to the tables has to pass.
part of state

import server/saved_state { Tx }
import /src/access { Role }
import /src/closure { Lift }
import /src/road { Revision }
import /src/terms

pub State is saved_state.Stored {
  keeps_members = true

  // Each rule is tested on every change. One with a `proved require` is also proved of every route.
  fn rules(before: State, after: State, edit tx: Tx) {
    (today, changed) = (calendar.day_at(tx.now), Changed(before, after))

    // The records of tracts, roads, sales and closures.
    tx.guard_rule(
      "only the office records tracts, roads and sales",
      only_office_records(changed, tx),
    )

    kept_sales = tx.keeps_rule("a contract's terms never change", sales_are_final(before, after))
    proved require kept_sales

    tx.guard_rule(
      "a sold tract never changes",
      spares_sold_tracts(changed, after),
      message: "That tract has been sold.",
    )

    kept_staff_close =
      tx.keeps_rule("only staff post and lift closures", only_staff_close(before, after, tx.role))
    proved require kept_staff_close

    kept_history =
      tx.keeps_rule("the forest's past is never rewritten", keeps_history(before, after))
    proved require kept_history

    kept_numbering =
      tx.keeps_rule("each record gets a new serial number", is_numbered(before, after))
    proved require kept_numbering

    tx.guard_rule("nothing is backdated", spares_the_past(before, after, today))

    // Whose the bookings are.
    tx.guard_rule(
      "only a contract's buyer books, and only they or the office cancel",
      only_buyers_book(before, after, tx),
    )
    tx.guard_rule(
      "an assigned contract's bookings go with it",
      bookings_follow(before, after, today),
    )
    tx.guard_rule("a booking is marked as oversize exactly if it is", marks_oversize(before, after))

    // The plans for the days that the change affects.
    days = changed.affected_days(after)
    tx.guard_rule("booked work is safe", are_sound(after, days))
    tx.guard_rule(
      "a single-operator road stays with its buyer all day",
      roads_stay(before, after, changed, days, today),
    )
    tx.guard_rule(
      "work is within its contract's term, or is suspended for that",
      terms.are_kept_by(after, changed.jobs_to_recount(before, after)),
    )
    tx.guard_rule(
      "a haul only earns by being stopped if the forest stops it",
      earns_fairly(before, after, changed),
    )
  }
}

fn is_office(tx: Tx) -> Bool { tx.role >= Role.office.rank }

fn only_office_records(changed: Changed, tx: Tx) -> Bool {
  is_office(tx)
    or (changed.tracts.is_empty() and changed.roads.is_empty() and changed.contracts.is_empty())
}

fn sales_are_final(before: State, after: State) -> Bool {
  after.contracts.all_changes(before.contracts, (_, was, now) => keeps_terms(was, now))
}

// An open contract may be assigned or closed out.
fn keeps_terms(before: Contract?, after: Contract?) -> Bool {
  was = before else return true
  now = after else return false
  was == Contract { ..now, buyer: was.buyer, closed_on: none }
}

fn spares_sold_tracts(changed: Changed, after: State) -> Bool {
  changed.tracts.all(name => after.contracts.count_by(it => it.tract, name) == 0)
}

fn only_staff_close(before: State, after: State, rank: Int) -> Bool {
  after.closures.all_changes(before.closures, (_, _, now) => {
    access.may_manage(rank, now else return true)
  })
}

fn keeps_history(before: State, after: State) -> Bool {
  after.roads.all_changes(before.roads, (_, was, now) => only_adds_revisions(was, now))
    and after.closures.all_changes(before.closures, (_, was, now) => only_adds_lifts(was, now))
}

fn only_adds_revisions(before: Road?, after: Road?) -> Bool {
  was = before else return true
  now = after else return false
  was == Road { ..now, revisions: now.revisions.first_items(was.revisions.size) }
}

fn only_adds_lifts(before: Closure?, after: Closure?) -> Bool {
  was = before else return true
  now = after else return false
  was == Closure { ..now, lifts: now.lifts.first_items(was.lifts.size) }
}

// The serial numbers that one change gave out.
data Issued { after: Serial, through: Serial }

fn Issued.has(self, serial: Serial) -> Bool { @after < serial <= @through }

// Serial numbers are all that says whether a closure was posted before a sale.
fn is_numbered(before: State, after: State) -> Bool {
  issued = Issued { after: before.last_serial, through: after.last_serial }
  issued.after <= issued.through
    and after.contracts.all_new_values(before.contracts, it => it.sold, it => issued.has(it))
    and after.closures.all_new_values(before.closures, it => it.posted, it => issued.has(it))
    and after.closures.all_changes(before.closures, (_, was, now) => {
      new_lifts(was, now).all(it => issued.has(it.serial))
    })
    and after.roads.all_changes(before.roads, (_, was, now) => {
      new_revisions(was, now).all(it => issued.has(it.serial))
    })
}

// Extensions are counted afresh each time, so a change to a past day would change its credit.
fn spares_the_past(before: State, after: State, today: Day) -> Bool {
  after.contracts.all_new_values(before.contracts, it => it.first, day => today <= day)
    and after.contracts.all_changes(
      before.contracts,
      (_, _, now) => today <= (now?.closed_on else today),
    )
    and after.closures.all_new_values(before.closures, it => it.first, day => today <= day)
    and after.closures.all_changes(before.closures, (_, was, now) => {
      new_lifts(was, now).all(it => today <= it.from)
    })
    and after.roads.all_changes(before.roads, (_, was, now) => {
      new_revisions(was, now).all(it => today <= it.since)
    })
    and after.jobs.all_changes(before.jobs, ((_, day, _), _, _) => today <= day)
}

fn new_revisions(before: Road?, after: Road?) -> [Revision] {
  now = after else return []
  now.revisions[min(before?.revisions.size else 0, now.revisions.size)..]
}

fn new_lifts(before: Closure?, after: Closure?) -> [Lift] {
  now = after else return []
  now.lifts[min(before?.lifts.size else 0, now.lifts.size)..]
}

fn only_buyers_book(before: State, after: State, tx: Tx) -> Bool {
  after.jobs.all_changes(before.jobs, ((id, _, _), was, now) => {
    sale = after.contracts.get(id) else return false
    row = now else return sale.buyer == tx.user_id or is_office(tx)

    // If the clock is set back, a job that's replanned may still have a former buyer.
    if is_same_booking(was, row) { return row.buyer == sale.buyer or row.buyer == was?.buyer }
    sale.buyer == tx.user_id and (row.buyer, row.tract) == (sale.buyer, sale.tract)
  })
}

// The job has only been replanned, or gone to another buyer.
fn is_same_booking(before: Job?, now: Job) -> Bool {
  before is some(was)
    and was == Job { ..now, buyer: was.buyer, status: was.status, has_lapsed: was.has_lapsed }
}

fn bookings_follow(before: State, after: State, today: Day) -> Bool {
  after.contracts.all_changes(before.contracts, (id, was, now) => {
    buyer = now?.buyer else return true
    was?.buyer == buyer
      or after.jobs.all().under(id).from((id, today)).values().all(it => it.buyer == buyer)
  })
}

fn marks_oversize(before: State, after: State) -> Bool {
  after.jobs.all_changes(before.jobs, ((id, _, _), was, now) => {
    row = now else return true
    is_same_booking(was, row)
      or after.contracts.get(id)?.is_exceeded_by(row.work) == row.is_oversize
  })
}

fn are_sound(state: State, days: [Day]) -> Bool {
  woods = state.forest_from(days.min() else return true)
  days.all(day => state.holds_in(woods, View.latest(day)) is not none)
}

// Roads are only kept for today, and replanning today takes none from its buyer.
fn roads_stay(before: State, after: State, changed: Changed, affected: [Day], today: Day) -> Bool {
  changed.kept_roads.all(day => day == today)
    and (not affected.has(today) or leaves_roads_with_buyers(before, after, today))
}

// Whoever had a road today still has it, unless buyers may now share it.
fn leaves_roads_with_buyers(before: State, after: State, today: Day) -> Bool {
  (woods, view) = (after.forest_from(today), View.latest(today))
  had = before.holds_in(before.forest_from(today), view) else return false
  has = after.holds_in(woods, view) else return false
  had.all((id, buyer) => has.get(id) == buyer or not woods.is_single_operator(id, view))
}

// Unless the change posts a closure, or surveys or retires a road, each job that it stops has
// lapsed.
fn earns_fairly(before: State, after: State, changed: Changed) -> Bool {
  posts_closure = changed.closures.any(id => not before.closures.has(id))
  if posts_closure or not changed.roads.is_empty() { return true }
  after.jobs.all_changes(before.jobs, (_, was, now) => {
    row = now else return true
    row.goes_ahead()
      or row.has_lapsed
      or (was is some(it) and not it.goes_ahead() and not it.has_lapsed)
  })
}
