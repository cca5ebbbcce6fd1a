// The stored data, and the rules that every change to it follows.
import server/private_rows { Private }
import server/saved_state { Tx }
import server/store
import ./kitchen { Kitchen }

// A cook's rows are keyed by her id, and can only be read through access.stet.
pub type State { pub kitchens: store.Table<Text, Private<Kitchen>> = store.Table() }
pub State is store.Tables

pub const database = saved_state.Database<State>.new()

pub State is saved_state.Stored {
  keeps_members = true

  fn rules(before: State, after: State, edit tx: Tx) {
    // A new table won't compile until it's listed here.
    State { kitchens } = after

    own_kitchen = kitchens.all_changes(before.kitchens, (cook, _, row) => {
      cook == tx.user_id and (row is none or row?.owner == cook)
    })

    tx.guard_rule("a cook can change only her own kitchen", own_kitchen)
  }
}
