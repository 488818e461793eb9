// The stored data, and the rules that every change to it has to pass.
import server/saved_state { Tx }
import server/store
import ./access { Role }
import ./calendar { Day }
import ./closure { Closure }
import ./contract { Contract }
import ./forest { Forest }
import ./land { Tract }
import ./road { Road, RoadId, Serial, View }
import ./routing { Finder, Trip }

pub data RoadIndexes { name: store.Index<Text> }

pub RoadIndexes is store.Indexes<RoadId, Road> {
  // A retired road's name may be used again.
  fn add_keys(edit self, _id: RoadId, row: Road) {
    if row.last_survey() is not none { @name.add_unique(row.name) }
  }
}

pub data ClosureIndexes { last: store.Index<Day> }

pub ClosureIndexes is store.Indexes<Text, Closure> {
  fn add_keys(edit self, _id: Text, row: Closure) { @last.add(row.last) }
}

// `open_from` has the first day of each contract that hasn't been closed out.
pub data ContractIndexes {
  buyer: store.Index<Text>,
  tract: store.Index<Text>,
  open_from: store.Index<Day>,
}

pub ContractIndexes is store.Indexes<Text, Contract> {
  fn add_keys(edit self, _id: Text, row: Contract) {
    @buyer.add(row.buyer)
    @tract.add(row.tract)
    if row.closed_on is none { @open_from.add(row.first) }
  }
}

pub type State {
  pub tracts: store.Table<Text, Tract> = store.Table(),
  pub roads: store.Table<RoadId, Road, store.InMemory, RoadIndexes> = store.Table(),
  pub closures: store.Table<Text, Closure, store.InMemory, ClosureIndexes> = store.Table(),
  pub contracts: store.Table<Text, Contract, store.InMemory, ContractIndexes> = store.Table(),
  last_serial: Serial = 0,
}

pub State is store.Tables

pub fn State.next_serial(edit self) -> Serial {
  @last_serial += 1
  @last_serial
}

pub fn State.road_named(self, name: Str) -> (RoadId, Road)? { @roads.find(it => it.name, name) }

pub fn State.road(self, id: RoadId) -> Road { @roads.get(id) else panic("no road is ever removed") }

fn State.forest_without_closures(self) -> Forest {
  var built = Forest()
  for row in @roads.all() { built.add_road(row.key(), row.value()) }
  for row in @tracts.all() { built.add_tract(row.key(), row.value()) }
  built
}

pub fn State.open_contracts(self) -> List<(Text, Contract)> {
  @contracts.all_by(it => it.open_from).to_list()
}

// Returns the id of a contract whose truck can't get out even when nothing is closed. No open
// contract may be left like that, since its extension would never end.
pub fn State.first_stranded(self, among: [(Text, Contract)]) -> Text? {
  woods = @forest_without_closures()
  view = View.latest(calendar.last_day)
  var finder = Finder()
  for (id, row) in among {
    trip = Trip { landing: woods.sites[row.tract].landing, truck: row.truck, view }
    if not finder.can_get_out(woods, trip) { return id }
  }

  none
}

pub const database = saved_state.Database<State>.new()

pub State is saved_state.Stored {
  keeps_members = true

  fn rules(before: State, after: State, edit tx: Tx) {
    // A new table won't compile until it's listed here.
    State { tracts, roads, closures, contracts, last_serial: _ } = after

    is_office = tx.role >= Role.office.rank
    office_records = tracts.all_changes(before.tracts, (_, _, _) => is_office)
      and roads.all_changes(before.roads, (_, _, _) => is_office)
      and contracts.all_changes(before.contracts, (_, _, _) => is_office)
    tx.guard_rule("only the office records tracts, roads and sales", office_records)

    sales_are_final =
      contracts.all_changes(before.contracts, (_, was, now) => only_closes_out(was, now))
    tx.guard_rule("a contract's terms never change", sales_are_final)

    sold_tracts_are_fixed = tracts.all_changes(before.tracts, (name, _, _) => {
      contracts.count_by(it => it.tract, name) == 0
    })

    tx.guard_rule(
      "a sold tract never changes",
      sold_tracts_are_fixed,
      message: "That tract has been sold.",
    )

    staff_close = closures.all_changes(before.closures, (_, _, now) => {
      access.may_manage(tx.role, now else return true)
    })

    tx.guard_rule("only staff post and lift closures", staff_close)

    keeps_history = roads.all_changes(before.roads, (_, was, now) => only_adds_revisions(was, now))
      and closures.all_changes(before.closures, (_, was, now) => only_adds_lifts(was, now))
    tx.guard_rule("the forest's past is never rewritten", keeps_history)
  }
}

fn only_adds_revisions(before: Road?, after: Road?) -> Bool {
  was = before else return true
  now = after else return false
  was == Road { ..now, revisions: now.revisions.first_items(was.revisions.size) }
}

fn only_adds_lifts(before: Closure?, after: Closure?) -> Bool {
  was = before else return true
  now = after else return false
  was == Closure { ..now, lifts: now.lifts.first_items(was.lifts.size) }
}

fn only_closes_out(before: Contract?, after: Contract?) -> Bool {
  was = before else return true
  now = after else return false
  was == Contract { ..now, closed_on: none }
}
