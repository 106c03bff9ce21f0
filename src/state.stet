// The stored data, and the rules that every change to it has to pass.
import server/saved_state { Tx }
import server/store
import ./access { headquarters_role }

pub data UrgentMark { by: Text, at: Moment }

pub type State {
  // By file name, so a mark covers revisions that are declared later.
  pub urgent: store.Table<Text, UrgentMark> = store.Table(),
}

pub State is store.Tables

pub const database = saved_state.Database<State>.new()

pub State is saved_state.Stored {
  fn rules(before: State, after: State, edit tx: Tx) {
    State { urgent } = after  // A new table won't compile until it's listed here.

    marked_by_headquarters =
      urgent.all_changes(before.urgent, (_, _, _) => tx.role == headquarters_role)
    tx.guard_rule("only headquarters says what's urgent", marked_by_headquarters)
  }
}
