// These tests break each rule in `State.rules` on purpose. The routes never do, so nothing else
// would notice if a rule were weakened or removed.
import ./samples { dal, recipe_from, sample_kitchen, thirty_orders }

const monday = Date { year: 2027, month: 3, day: 1 }

fn put_day(edit state: State, cook: Str, owner: Str, pickup: Duration) {
  day = Day(Moment.epoch(), Moment.epoch() + pickup, thirty_orders())
  state.days.put((cook, monday), Private(owner, day))
}

// Meera is the coordinator, and Asha has a kitchen and a day's orders.
fn is_allowed(user_id: Str, make_edit: fn(edit State)) -> Bool {
  var before = State {}
  before.kitchens.put("asha", Private("asha", sample_kitchen()))
  put_day(edit before, "asha", "asha", 1h)
  role = if user_id == "meera" { coordinator_role } else { 0 }
  var after = copy before, tx = saved_state.fake_tx(user_id, Moment.epoch(), role)
  make_edit(edit after)
  saved_state.run_rules(before, after, edit tx)
  tx.broken_rule is none
}

test "a cook can change only her own kitchen" {
  bare = Kitchen { burners: [], pots: [] }
  expect is_allowed("asha", state => state.kitchens.put("asha", Private("asha", bare)))
  expect not is_allowed("bina", state => state.kitchens.put("asha", Private("asha", bare)))
  expect not is_allowed("asha", state => state.kitchens.put("asha", Private("bina", bare)))
}

test "only the coordinator can change a recipe" {
  expect is_allowed("meera", state => state.recipes.put("dal", recipe_from(dal)))
  expect not is_allowed("asha", state => state.recipes.put("dal", recipe_from(dal)))
}

test "only the coordinator adds a day, and only she or its cook changes it" {
  expect is_allowed("meera", state => put_day(edit state, "bina", "bina", 1h))
  expect is_allowed("asha", state => put_day(edit state, "asha", "asha", 2h))
  expect not is_allowed("bina", state => put_day(edit state, "bina", "bina", 1h))
  expect not is_allowed("bina", state => put_day(edit state, "asha", "asha", 2h))
  expect not is_allowed("meera", state => put_day(edit state, "asha", "bina", 2h))
}

test "a cook can't delete her orders" {
  expect is_allowed("meera", state => state.days.remove(("asha", monday)))
  expect not is_allowed("asha", state => state.days.remove(("asha", monday)))
}
