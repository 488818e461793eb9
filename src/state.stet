// The stored data, and the rules that every change to it has to pass.
import server/saved_state { Tx }
import server/store
import ./access { Role }
import ./forest { Tract }
import ./road { Road, RoadId, Serial }

pub data RoadIndexes { name: store.Index<Text> }

pub RoadIndexes is store.Indexes<RoadId, Road> {
  // A retired road's name may be used again.
  fn add_keys(edit self, _id: RoadId, row: Road) {
    if row.last_survey() is not none { @name.add_unique(row.name) }
  }
}

pub type State {
  pub tracts: store.Table<Text, Tract> = store.Table(),
  pub roads: store.Table<RoadId, Road, store.InMemory, RoadIndexes> = store.Table(),
  last_serial: Serial = 0,
}

pub State is store.Tables

pub fn State.next_serial(edit self) -> Serial {
  @last_serial += 1
  @last_serial
}

pub fn State.road_named(self, name: Str) -> (RoadId, Road)? { @roads.find(it => it.name, name) }

pub fn State.road(self, id: RoadId) -> Road { @roads.get(id) else panic("no road is ever removed") }

pub const database = saved_state.Database<State>.new()

pub State is saved_state.Stored {
  keeps_members = true

  fn rules(before: State, after: State, edit tx: Tx) {
    // A new table won't compile until it's listed here.
    State { tracts, roads, last_serial: _ } = after

    is_office = tx.role >= Role.office.rank
    office_records = tracts.all_changes(before.tracts, (_, _, _) => is_office)
      and roads.all_changes(before.roads, (_, _, _) => is_office)
    tx.guard_rule("only the office records tracts and roads", office_records)

    roads_keep_history = roads.all_changes(before.roads, (_, was, now) => keeps_history(was, now))
    tx.guard_rule("a road's past is never rewritten", roads_keep_history)
  }
}

fn keeps_history(before: Road?, after: Road?) -> Bool {
  was = before else return true
  now = after else return false
  was == Road { ..now, revisions: now.revisions.first_items(was.revisions.size) }
}
