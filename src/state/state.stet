// The stored data. Its tables are private to this module and its parts, so routes can reach a row
// only through a function that asks who wants it.
part buildings, rules

import error
import server/saved_state { Tx }
import server/store
import ../logic/plan { Name }

pub type State {
  buildings: store.Table<Text, Building, store.InMemory, BuildingIndexes> = store.Table(),
}

pub State is store.Tables

pub State is saved_state.Stored {
  keeps_members = true

  fn rules(before: State, after: State, edit tx: Tx) { check_rules(before, after, edit tx) }
}

pub const database = saved_state.Database<State>.new()
