// The stored tables, and the ways to look things up in them.
part state/changes, state/loading, state/rules

import server/saved_state
import server/store
import ./calendar { Day }
import ./closure { Closure, Place }
import ./contract { Contract }
import ./dispatch
import ./forest { Forest }
import ./job { Job }
import ./land { Tract }
import ./road { Road, RoadId, Serial, View }
import ./route_finder { Finder }
import ./routing { Holds, Trip }

pub data RoadIndexes { name: store.Index<Text> }

pub RoadIndexes is store.Indexes<RoadId, Road> {
  // A retired road's name may be used again.
  fn add_keys(edit self, _id: RoadId, row: Road) {
    if row.last_survey() is not none { @name.add_unique(row.name) }
  }
}

pub data ClosureIndexes { last: store.Index<Day> }

pub ClosureIndexes is store.Indexes<Text, Closure> {
  fn add_keys(edit self, _id: Text, row: Closure) { @last.add(row.last) }
}

// `open_from` has the first day of each contract that hasn't been closed out.
pub data ContractIndexes {
  buyer: store.Index<Text>,
  tract: store.Index<Text>,
  open_from: store.Index<Day>,
  closed_on: store.Index<Day>,
}

pub ContractIndexes is store.Indexes<Text, Contract> {
  fn add_keys(edit self, _id: Text, row: Contract) {
    @buyer.add(row.buyer)
    @tract.add(row.tract)
    if row.closed_on is some(day) { @closed_on.add(day) } else { @open_from.add(row.first) }
  }
}

// A job's contract, its day, and the name of its kind of work.
pub type JobKey = (Text, Day, Text)

pub data JobIndexes { in_order: store.Index<(Day, Serial)> }

pub JobIndexes is store.Indexes<JobKey, Job> {
  fn add_keys(edit self, key: JobKey, row: Job) { @in_order.add((key.1, row.serial)) }
}

pub type State {
  pub tracts: store.Table<Text, Tract> = store.Table(),
  pub roads: store.Table<RoadId, Road, store.InMemory, RoadIndexes> = store.Table(),
  pub closures: store.Table<Text, Closure, store.InMemory, ClosureIndexes> = store.Table(),
  pub contracts: store.Table<Text, Contract, store.InMemory, ContractIndexes> = store.Table(),
  pub jobs: store.Table<JobKey, Job, store.InMemory, JobIndexes> = store.Table(),

  // The single-operator roads that stay with their buyers for the rest of each day. They're added
  // just before today is replanned, since until then each haul is still on its roads.
  pub kept_roads: store.Table<Day, Holds> = store.Table(),
  last_serial: Serial = 0,
}

pub State is store.Tables

pub fn State.next_serial(edit self) -> Serial {
  @last_serial += 1
  @last_serial
}

// The forest on this day, as it was known before the latest record was added. It still sees a lift
// that amends sales, but that only opens roads.
pub fn State.previous_view(self, day: Day) -> View { View { day, known: @last_serial - 1 } }

pub fn State.road_named(self, name: Str) -> (RoadId, Road)? { @roads.find(it => it.name, name) }

pub fn State.road(self, id: RoadId) -> Road { @roads.get(id) else panic("no road is ever removed") }

pub fn State.road_name(self, id: RoadId) -> Text {
  @roads.read(id, row => copy row.name) else panic("no road is ever removed")
}

// Returns the day's jobs in the order that they were booked.
pub fn State.jobs_on(self, day: Day) -> List<Job> {
  claim every key: JobKey {
    if key.1 == day and @jobs.row(key) is some(row) { result.has(row) }
  }

  claim every row in result {
    any key: JobKey { key.1 == day and @jobs.row(key) == row }
  }

  @jobs.all_by(it => it.in_order).under(day).values()
}

// The keys of `jobs_on(day)`, in the same order.
pub fn State.job_keys_on(self, day: Day) -> List<JobKey> {
  claim every key in result { key.1 == day }

  @jobs.all_by(it => it.in_order).under(day).keys()
}

pub fn State.kept_on(self, day: Day) -> Holds { @kept_roads.get(day) else Holds() }

// Returns who has each single-operator road on the view's day, or none if its plan isn't sound.
pub fn State.holds_in(self, woods: Forest, view: View) -> Holds? {
  dispatch.checked_holds(woods, view, @kept_on(view.day), @jobs_on(view.day))
}

// Returns the days from `first` through `last` that have any jobs.
pub fn State.booked_days(self, first: Day, last: Day) -> List<Day> {
  claim every i in 1..result.size { result[i - 1] < result[i] }
  claim every day in result { first <= day }

  var days = List<Day>(), next = @jobs.all_by(it => it.in_order).from(first).limit(1).keys()
  while next is [(_, day, _)] and day <= last {
    invariant if days.is_empty() and next is [(_, earliest, _)] { first <= earliest }
    invariant every found in days { first <= found }

    if days.last() is some(previous) and day <= previous { panic("the index is in order of days") }
    days.push(day)
    next = @jobs.all_by(it => it.in_order).after(day).limit(1).keys()
  }

  days
}

// Nothing differs from `earlier` but the jobs on this day, and the last serial number.
pub spec fn State.differs_only_on(self, day: Day, earlier: State) -> Bool {
  identical(self, State { ..earlier, jobs: @jobs, last_serial: @last_serial })
    and every key: JobKey { key.1 == day or @jobs.row(key) == earlier.jobs.row(key) }
}

// Nothing differs from `earlier` but the jobs from this day on, and the last serial number.
pub spec fn State.differs_only_from(self, day: Day, earlier: State) -> Bool {
  identical(self, State { ..earlier, jobs: @jobs, last_serial: @last_serial })
    and every key: JobKey { day <= key.1 or @jobs.row(key) == earlier.jobs.row(key) }
}

pub fn State.open_contracts(self) -> List<(Text, Contract)> {
  @contracts.all_by(it => it.open_from).to_list()
}

// Returns the contracts that may have days after this one, and so may be affected by a change to
// it. Those are the open ones, unless the clock has been set back since one was closed out.
pub fn State.contracts_beyond(self, day: Day) -> List<(Text, Contract)> {
  claim every (id, sale) in result { @contracts.row(id) == sale }

  @open_contracts() + @contracts.all_by(it => it.closed_on).after(day).to_list()
}

// Returns the id of a contract whose truck can't get out even when nothing is closed. No open
// contract may be left like that, since its extension would never end.
pub fn State.first_stranded(self, among: [(Text, Contract)]) -> Text? {
  woods = @forest_without_closures()
  view = View.latest(calendar.last_day)
  var finder = Finder()
  for (id, row) in among {
    trip = Trip { landing: woods.sites[row.tract].landing, truck: row.truck, view }
    if not finder.can_get_out(woods, trip) { return id }
  }

  none
}

pub const database = saved_state.Database<State>.new()
