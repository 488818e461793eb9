// The stored data, and the rules that every change to it has to pass.
import server/saved_state { Tx }
import server/store
import ./access { Role }
import ./calendar { Day }
import ./closure { Closure }
import ./land { Tract }
import ./road { Road, RoadId, Serial }

pub data RoadIndexes { name: store.Index<Text> }

pub RoadIndexes is store.Indexes<RoadId, Road> {
  // A retired road's name may be used again.
  fn add_keys(edit self, _id: RoadId, row: Road) {
    if row.last_survey() is not none { @name.add_unique(row.name) }
  }
}

pub data ClosureIndexes { last: store.Index<Day> }

pub ClosureIndexes is store.Indexes<Text, Closure> {
  fn add_keys(edit self, _id: Text, row: Closure) { @last.add(row.last) }
}

pub type State {
  pub tracts: store.Table<Text, Tract> = store.Table(),
  pub roads: store.Table<RoadId, Road, store.InMemory, RoadIndexes> = store.Table(),
  pub closures: store.Table<Text, Closure, store.InMemory, ClosureIndexes> = store.Table(),
  last_serial: Serial = 0,
}

pub State is store.Tables

pub fn State.next_serial(edit self) -> Serial {
  @last_serial += 1
  @last_serial
}

pub fn State.road_named(self, name: Str) -> (RoadId, Road)? { @roads.find(it => it.name, name) }

pub fn State.road(self, id: RoadId) -> Road { @roads.get(id) else panic("no road is ever removed") }

pub const database = saved_state.Database<State>.new()

pub State is saved_state.Stored {
  keeps_members = true

  fn rules(before: State, after: State, edit tx: Tx) {
    // A new table won't compile until it's listed here.
    State { tracts, roads, closures, last_serial: _ } = after

    is_office = tx.role >= Role.office.rank
    office_records = tracts.all_changes(before.tracts, (_, _, _) => is_office)
      and roads.all_changes(before.roads, (_, _, _) => is_office)
    tx.guard_rule("only the office records tracts and roads", office_records)

    staff_close = closures.all_changes(before.closures, (_, _, now) => {
      access.may_manage(tx.role, now else return true)
    })

    tx.guard_rule("only staff post and lift closures", staff_close)

    keeps_history = roads.all_changes(before.roads, (_, was, now) => only_adds_revisions(was, now))
      and closures.all_changes(before.closures, (_, was, now) => only_adds_lifts(was, now))
    tx.guard_rule("the forest's past is never rewritten", keeps_history)
  }
}

fn only_adds_revisions(before: Road?, after: Road?) -> Bool {
  was = before else return true
  now = after else return false
  was == Road { ..now, revisions: now.revisions.first_items(was.revisions.size) }
}

fn only_adds_lifts(before: Closure?, after: Closure?) -> Bool {
  was = before else return true
  now = after else return false
  was == Closure { ..now, lifts: now.lifts.first_items(was.lifts.size) }
}
