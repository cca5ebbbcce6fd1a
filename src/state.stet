// The stored data, and the rules that every change to it follows.
import server/private_rows { Private }
import server/saved_state { Tx }
import server/store
import ./kitchen { Kitchen }
import ./recipe { Recipe }

pub const coordinator_role = 1

// A cook's rows are keyed by her id, and can only be read through access.stet.
pub type State {
  pub recipes: store.Table<Text, Recipe> = store.Table(),
  pub kitchens: store.Table<Text, Private<Kitchen>> = store.Table(),
}

pub State is store.Tables

pub const database = saved_state.Database<State>.new()

pub State is saved_state.Stored {
  keeps_members = true

  fn rules(before: State, after: State, edit tx: Tx) {
    // A new table won't compile until it's listed here.
    State { recipes, kitchens } = after
    is_coordinator = tx.role >= coordinator_role

    by_coordinator = recipes.all_changes(before.recipes, (_, _, _) => is_coordinator)
    tx.guard_rule("only the coordinator can change a recipe", by_coordinator)

    own_kitchen = kitchens.all_changes(before.kitchens, (cook, _, row) => {
      cook == tx.user_id and (row is none or row?.owner == cook)
    })

    tx.guard_rule("a cook can change only her own kitchen", own_kitchen)
  }
}
