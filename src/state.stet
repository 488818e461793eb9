// The stored data, and the rules that every change to it has to pass.
import server/saved_state { Tx }
import server/store
import ./access { Role }
import ./forest { Tract }

pub type State { pub tracts: store.Table<Text, Tract> = store.Table() }
pub State is store.Tables

pub const database = saved_state.Database<State>.new()

pub State is saved_state.Stored {
  keeps_members = true

  fn rules(before: State, after: State, edit tx: Tx) {
    // A new table won't compile until it's listed here.
    State { tracts } = after

    is_office = tx.role >= Role.office.rank
    office_records = tracts.all_changes(before.tracts, (_, _, _) => is_office)
    tx.guard_rule("only the office records tracts", office_records)
  }
}
