// The stored data, and the rules that every change to it has to pass.
import server/saved_state { Tx }
import server/store
import ./access { Role }
import ./calendar { Day }
import ./closure { Closure, Lift, Place }
import ./contract { Contract }
import ./dispatch
import ./forest { Forest }
import ./job { Job }
import ./land { Tract }
import ./road { Revision, Road, RoadId, Serial, View }
import ./route_finder { Finder }
import ./routing { Holds, Trip }
import ./terms

pub data RoadIndexes { name: store.Index<Text> }

pub RoadIndexes is store.Indexes<RoadId, Road> {
  // A retired road's name may be used again.
  fn add_keys(edit self, _id: RoadId, row: Road) {
    if row.last_survey() is not none { @name.add_unique(row.name) }
  }
}

pub data ClosureIndexes { last: store.Index<Day> }

pub ClosureIndexes is store.Indexes<Text, Closure> {
  fn add_keys(edit self, _id: Text, row: Closure) { @last.add(row.last) }
}

// `open_from` has the first day of each contract that hasn't been closed out.
pub data ContractIndexes {
  buyer: store.Index<Text>,
  tract: store.Index<Text>,
  open_from: store.Index<Day>,
  closed_on: store.Index<Day>,
}

pub ContractIndexes is store.Indexes<Text, Contract> {
  fn add_keys(edit self, _id: Text, row: Contract) {
    @buyer.add(row.buyer)
    @tract.add(row.tract)
    if row.closed_on is some(day) { @closed_on.add(day) } else { @open_from.add(row.first) }
  }
}

// A job's contract, its day, and the name of its kind of work.
pub type JobKey = (Text, Day, Text)

pub data JobIndexes { in_order: store.Index<(Day, Serial)> }

pub JobIndexes is store.Indexes<JobKey, Job> {
  fn add_keys(edit self, key: JobKey, row: Job) { @in_order.add((key.1, row.serial)) }
}

pub type State {
  pub tracts: store.Table<Text, Tract> = store.Table(),
  pub roads: store.Table<RoadId, Road, store.InMemory, RoadIndexes> = store.Table(),
  pub closures: store.Table<Text, Closure, store.InMemory, ClosureIndexes> = store.Table(),
  pub contracts: store.Table<Text, Contract, store.InMemory, ContractIndexes> = store.Table(),
  pub jobs: store.Table<JobKey, Job, store.InMemory, JobIndexes> = store.Table(),

  // The single-operator roads that stay with their buyers for the rest of each day. They're added
  // just before today is replanned, since until then each haul is still on its roads.
  pub kept_roads: store.Table<Day, Holds> = store.Table(),
  last_serial: Serial = 0,
}

pub State is store.Tables

pub fn State.next_serial(edit self) -> Serial {
  @last_serial += 1
  @last_serial
}

// The forest on this day, as it was known before the latest record was added. It still sees a lift
// that amends sales, but that only opens roads.
pub fn State.previous_view(self, day: Day) -> View { View { day, known: @last_serial - 1 } }

pub fn State.road_named(self, name: Str) -> (RoadId, Road)? { @roads.find(it => it.name, name) }

pub fn State.road(self, id: RoadId) -> Road { @roads.get(id) else panic("no road is ever removed") }

pub fn State.road_name(self, id: RoadId) -> Text {
  @roads.read(id, row => copy row.name) else panic("no road is ever removed")
}

// Returns the day's jobs in the order that they were booked.
pub fn State.jobs_on(self, day: Day) -> List<Job> {
  claim every key: JobKey {
    if key.1 == day and @jobs.row(key) is some(row) { result.has(row) }
  }

  claim every row in result {
    any key: JobKey { key.1 == day and @jobs.row(key) == row }
  }

  @jobs.all_by(it => it.in_order).under(day).values()
}

// The keys of `jobs_on(day)`, in the same order.
pub fn State.job_keys_on(self, day: Day) -> List<JobKey> {
  claim every key in result { key.1 == day }

  @jobs.all_by(it => it.in_order).under(day).keys()
}

pub fn State.kept_on(self, day: Day) -> Holds { @kept_roads.get(day) else Holds() }

// Returns who has each single-operator road on the view's day, or none if its plan isn't sound.
pub fn State.holds_in(self, woods: Forest, view: View) -> Holds? {
  dispatch.checked_holds(woods, view, @kept_on(view.day), @jobs_on(view.day))
}

// Returns the days from `first` through `last` that have any jobs.
pub fn State.booked_days(self, first: Day, last: Day) -> List<Day> {
  claim every i in 1..result.size { result[i - 1] < result[i] }
  claim every day in result { first <= day }

  var days = List<Day>(), next = @jobs.all_by(it => it.in_order).from(first).limit(1).keys()
  while next is [(_, day, _)] and day <= last {
    invariant if days.is_empty() and next is [(_, earliest, _)] { first <= earliest }
    invariant every found in days { first <= found }

    if days.last() is some(previous) and day <= previous { panic("the index is in order of days") }
    days.push(day)
    next = @jobs.all_by(it => it.in_order).after(day).limit(1).keys()
  }

  days
}

// The forest has the stored roads and tracts, and no others.
spec fn State.is_mapped_by(self, woods: Forest) -> Bool {
  (every id: RoadId { woods.has_road(id, @roads.row(id)) })
    and every name: Text { woods.has_tract(name, @tracts.row(name)) }
}

// Each of the forest's closures is a stored one, and is at its own place.
spec fn State.has_closures_of(self, woods: Forest) -> Bool {
  every place: Place {
    every it in woods.closures_at(place) {
      it.place == place and any id: Text { @closures.row(id) == it }
    }
  }
}

// The forest is as the tables say, and lacks no closure that reaches `since` or a later day.
pub spec fn State.is_shown_by(self, woods: Forest, since: Day) -> Bool {
  @is_mapped_by(woods) and @has_closures_of(woods) and every id: Text {
    if @closures.row(id) is some(it) and since <= it.last { woods.closures_at(it.place).has(it) }
  }
}

fn State.forest_without_closures(self) -> Forest {
  claim @is_mapped_by(result)
  claim every place: Place { result.closures_at(place).is_empty() }

  var built = Forest()
  for row in @roads.all() {
    invariant every id: RoadId {
      built.has_road(id, if _rest.rows_left().has(id) { none } else { @roads.row(id) })
    }

    built.add_road(row.key(), row.value())
  }

  for row in @tracts.all() {
    invariant every id: RoadId { built.has_road(id, @roads.row(id)) }
    invariant every name: Text {
      built.has_tract(name, if _rest.rows_left().has(name) { none } else { @tracts.row(name) })
    }

    built.add_tract(row.key(), row.value())
  }

  built
}

// Returns the forest for questions about `since` and later days. Earlier closures are left out.
pub fn State.forest_from(self, since: Day) -> Forest {
  claim @is_shown_by(result, since)

  var built = @forest_without_closures()
  reaching = @closures.all_by(it => it.last).from(since).values()
  prove every id: Text {
    if @closures.row(id) is some(it) and since <= it.last { reaching.has(it) }
  }

  for done, added in reaching {
    invariant @is_mapped_by(built) and @has_closures_of(built)
    invariant every it in reaching[..done] { built.closures_at(it.place).has(it) }

    built.add_closure(added)
  }

  built
}

// Nothing differs from `earlier` but the jobs on this day, and the last serial number.
pub spec fn State.differs_only_on(self, day: Day, earlier: State) -> Bool {
  identical(self, State { ..earlier, jobs: @jobs, last_serial: @last_serial })
    and every key: JobKey { key.1 == day or @jobs.row(key) == earlier.jobs.row(key) }
}

// Nothing differs from `earlier` but the jobs from this day on, and the last serial number.
pub spec fn State.differs_only_from(self, day: Day, earlier: State) -> Bool {
  identical(self, State { ..earlier, jobs: @jobs, last_serial: @last_serial })
    and every key: JobKey { day <= key.1 or @jobs.row(key) == earlier.jobs.row(key) }
}

pub fn State.open_contracts(self) -> List<(Text, Contract)> {
  @contracts.all_by(it => it.open_from).to_list()
}

// Returns the contracts that may have days after this one, and so may be affected by a change to
// it. Those are the open ones, unless the clock has been set back since one was closed out.
pub fn State.contracts_beyond(self, day: Day) -> List<(Text, Contract)> {
  claim every (id, sale) in result { @contracts.row(id) == sale }

  @open_contracts() + @contracts.all_by(it => it.closed_on).after(day).to_list()
}

// Returns the id of a contract whose truck can't get out even when nothing is closed. No open
// contract may be left like that, since its extension would never end.
pub fn State.first_stranded(self, among: [(Text, Contract)]) -> Text? {
  woods = @forest_without_closures()
  view = View.latest(calendar.last_day)
  var finder = Finder()
  for (id, row) in among {
    trip = Trip { landing: woods.sites[row.tract].landing, truck: row.truck, view }
    if not finder.can_get_out(woods, trip) { return id }
  }

  none
}

pub const database = saved_state.Database<State>.new()

pub State is saved_state.Stored {
  keeps_members = true

  fn rules(before: State, after: State, edit tx: Tx) {
    // A new table won't compile until it's listed here.
    State { tracts, roads, closures, contracts, jobs, kept_roads, last_serial: _ } = after

    is_office = tx.role >= Role.office.rank
    office_records = tracts.all_changes(before.tracts, (_, _, _) => is_office)
      and roads.all_changes(before.roads, (_, _, _) => is_office)
      and contracts.all_changes(before.contracts, (_, _, _) => is_office)
    tx.guard_rule("only the office records tracts, roads and sales", office_records)

    sales_are_final =
      contracts.all_changes(before.contracts, (_, was, now) => keeps_terms(was, now))
    kept_sales = tx.keeps_rule("a contract's terms never change", sales_are_final)
    proved require kept_sales

    sold_tracts_are_fixed = tracts.all_changes(before.tracts, (name, _, _) => {
      contracts.count_by(it => it.tract, name) == 0
    })

    tx.guard_rule(
      "a sold tract never changes",
      sold_tracts_are_fixed,
      message: "That tract has been sold.",
    )

    staff_close = closures.all_changes(before.closures, (_, _, now) => {
      access.may_manage(tx.role, now else return true)
    })

    kept_staff_close = tx.keeps_rule("only staff post and lift closures", staff_close)
    proved require kept_staff_close

    keeps_history = roads.all_changes(before.roads, (_, was, now) => only_adds_revisions(was, now))
      and closures.all_changes(before.closures, (_, was, now) => only_adds_lifts(was, now))
    kept_history = tx.keeps_rule("the forest's past is never rewritten", keeps_history)
    proved require kept_history

    kept_numbering =
      tx.keeps_rule("each record gets a new serial number", is_numbered(before, after))
    proved require kept_numbering

    today = calendar.day_at(tx.now)
    tx.guard_rule("nothing is backdated", spares_the_past(before, after, today))

    buyers_book = jobs.all_changes(before.jobs, ((id, _, _), was, now) => {
      sale = contracts.get(id) else return false
      row = now else return sale.buyer == tx.user_id or is_office

      // If the clock is set back, a job that's replanned may still have a former buyer.
      if is_same_booking(was, row) { return row.buyer == sale.buyer or row.buyer == was?.buyer }
      sale.buyer == tx.user_id and (row.buyer, row.tract) == (sale.buyer, sale.tract)
    })

    tx.guard_rule("only a contract's buyer books, and only they or the office cancel", buyers_book)

    bookings_follow = contracts.all_changes(before.contracts, (id, was, now) => {
      buyer = now?.buyer else return true
      was?.buyer == buyer
        or jobs.all().under(id).from((id, today)).values().all(it => it.buyer == buyer)
    })

    tx.guard_rule("an assigned contract's bookings go with it", bookings_follow)

    oversize_is_marked = jobs.all_changes(before.jobs, ((id, _, _), was, now) => {
      row = now else return true
      is_same_booking(was, row) or contracts.get(id)?.is_exceeded_by(row.work) == row.is_oversize
    })

    tx.guard_rule("a booking is marked as oversize exactly if it is", oversize_is_marked)

    days = affected_days(before, after)
    tx.guard_rule("booked work is safe", are_sound(after, days))

    roads_stay = kept_roads.all_changes(before.kept_roads, (day, _, _) => day == today)
      and (not days.has(today) or leaves_roads_with_buyers(before, after, today))
    tx.guard_rule("a single-operator road stays with its buyer all day", roads_stay)

    keeps_to_terms = terms.are_kept_by(after, jobs_to_recount(before, after))
    tx.guard_rule("work is within its contract's term, or is suspended for that", keeps_to_terms)

    tx.guard_rule(
      "a haul only earns by being stopped if the forest stops it",
      earns_fairly(before, after),
    )
  }
}

// The serial numbers that one change gave out.
data Issued { after: Serial, through: Serial }

fn Issued.has(self, serial: Serial) -> Bool { @after < serial <= @through }

// Serial numbers are all that says whether a closure was posted before a sale.
fn is_numbered(before: State, after: State) -> Bool {
  issued = Issued { after: before.last_serial, through: after.last_serial }
  issued.after <= issued.through
    and after.contracts.all_new_values(before.contracts, it => it.sold, it => issued.has(it))
    and after.closures.all_new_values(before.closures, it => it.posted, it => issued.has(it))
    and after.closures.all_changes(before.closures, (_, was, now) => {
      new_lifts(was, now).all(it => issued.has(it.serial))
    })
    and after.roads.all_changes(before.roads, (_, was, now) => {
      new_revisions(was, now).all(it => issued.has(it.serial))
    })
}

// Extensions are counted afresh each time, so a change to a past day would change its credit.
fn spares_the_past(before: State, after: State, today: Day) -> Bool {
  after.contracts.all_new_values(before.contracts, it => it.first, day => today <= day)
    and after.contracts.all_changes(
      before.contracts,
      (_, _, now) => today <= (now?.closed_on else today),
    )
    and after.closures.all_new_values(before.closures, it => it.first, day => today <= day)
    and after.closures.all_changes(before.closures, (_, was, now) => {
      new_lifts(was, now).all(it => today <= it.from)
    })
    and after.roads.all_changes(before.roads, (_, was, now) => {
      new_revisions(was, now).all(it => today <= it.since)
    })
    and after.jobs.all_changes(before.jobs, ((_, day, _), _, _) => today <= day)
}

fn new_revisions(before: Road?, after: Road?) -> [Revision] {
  now = after else return []
  now.revisions[min(before?.revisions.size else 0, now.revisions.size)..]
}

fn new_lifts(before: Closure?, after: Closure?) -> [Lift] {
  now = after else return []
  now.lifts[min(before?.lifts.size else 0, now.lifts.size)..]
}

fn only_adds_revisions(before: Road?, after: Road?) -> Bool {
  was = before else return true
  now = after else return false
  was == Road { ..now, revisions: now.revisions.first_items(was.revisions.size) }
}

fn only_adds_lifts(before: Closure?, after: Closure?) -> Bool {
  was = before else return true
  now = after else return false
  was == Closure { ..now, lifts: now.lifts.first_items(was.lifts.size) }
}

// An open contract may be assigned or closed out.
fn keeps_terms(before: Contract?, after: Contract?) -> Bool {
  was = before else return true
  now = after else return false
  was == Contract { ..now, buyer: was.buyer, closed_on: none }
}

// The job has only been replanned, or gone to another buyer.
fn is_same_booking(before: Job?, now: Job) -> Bool {
  before is some(was)
    and was == Job { ..now, buyer: was.buyer, status: was.status, has_lapsed: was.has_lapsed }
}

// Unless the change posts a closure, or surveys or retires a road, each job that it stops has
// lapsed.
fn earns_fairly(before: State, after: State) -> Bool {
  is_forests_doing = not after.closures.all_changes(before.closures, (_, was, _) => was is not none)
    or not after.roads.all_changes(before.roads, (_, _, _) => false)
  is_forests_doing or after.jobs.all_changes(before.jobs, (_, was, now) => {
    row = now else return true
    row.goes_ahead()
      or row.has_lapsed
      or (was is some(it) and not it.goes_ahead() and not it.has_lapsed)
  })
}

// The days whose jobs this change could have made unsafe.
fn affected_days(before: State, after: State) -> List<Day> {
  var days = Set<Day>()
  _ = after.jobs.all_changes(before.jobs, ((_, day, _), _, _) => {
    days.add(day)
    true
  })

  _ = after.kept_roads.all_changes(before.kept_roads, (day, _, _) => {
    days.add(day)
    true
  })

  _ = after.closures.all_changes(before.closures, (_, _, now) => {
    if now is some(row) { days.extend(after.booked_days(row.first, row.last)) }
    true
  })

  _ = after.roads.all_changes(before.roads, (_, _, now) => {
    if now?.revisions.last() is some(revision) {
      days.extend(after.booked_days(revision.since, calendar.last_day))
    }

    true
  })

  days.keys()
}

fn are_sound(state: State, days: [Day]) -> Bool {
  woods = state.forest_from(days.min() else return true)
  days.all(day => state.holds_in(woods, View.latest(day)) is not none)
}

// Whoever had a road today still has it, unless buyers may now share it.
fn leaves_roads_with_buyers(before: State, after: State, today: Day) -> Bool {
  (woods, view) = (after.forest_from(today), View.latest(today))
  had = before.holds_in(before.forest_from(today), view) else return false
  has = after.holds_in(woods, view) else return false
  had.all((id, buyer) => has.get(id) == buyer or not woods.is_single_operator(id, view))
}

// The jobs that this change could have put in or out of their contracts' terms. Those are the ones
// that it edited, and those that depend on an extension that it could have moved.
fn jobs_to_recount(before: State, after: State) -> List<JobKey> {
  var keys = Set<JobKey>(), moved = Set<Text>(), changed_days = List<Day>()
  _ = after.jobs.all_changes(before.jobs, (key, _, now) => {
    if now is not none { keys.add(key) }
    moved.add(key.0)
    true
  })

  _ = after.contracts.all_changes(before.contracts, (id, _, _) => {
    moved.add(id)
    true
  })

  _ = after.closures.all_changes(before.closures, (_, was, now) => {
    if now is some(row) {
      changed_days.push(if was is none { row.first } else { row.lifted_from() else row.first })
    }

    true
  })

  _ = after.roads.all_changes(before.roads, (_, _, now) => {
    if now?.revisions.last() is some(revision) { changed_days.push(revision.since) }
    true
  })

  if changed_days.min() is some(day) {
    moved.extend(after.contracts_beyond(day).map(((id, _)) => id))
  }

  for id in moved {
    sale = after.contracts.get(id) else continue
    last_sure_day = min(sale.last, sale.closed_on else sale.last)
    keys.extend(after.jobs.all().under(id).after((id, last_sure_day)).keys())
  }

  keys.keys()
}
