// The stored data, and the rules that every change to it follows.
import time { Date }
import server/private_rows { Private }
import server/saved_state { Tx }
import server/store
import ./day { Day }
import ./kitchen { Kitchen }
import ./name { Name }
import ./order { Dish, Order }
import ./recipe { Recipe }
import ./refusal { Refusal }

pub const coordinator_role = 1

pub data RecipeIndexes { ingredient: store.Index<Text> }

pub RecipeIndexes is store.Indexes<Text, Recipe> {
  fn add_keys(edit self, _dish: Text, recipe: Recipe) {
    for step in recipe.steps {
      for ingredient in step.adds { @ingredient.add(ingredient.name.key.text()) }
    }
  }
}

pub data DayIndexes {
  date: store.Index<Date>,
  under_way: store.Index<Text>,
  finished: store.Index<(Text, Moment)>,
}

pub DayIndexes is store.Indexes<(Text, Date), Private<Day>> {
  fn add_keys(edit self, key: (Text, Date), stored: Private<Day>) {
    @date.add(key.1)

    // Two days at once would each think that they had the cook's burners, pots and hands.
    if stored.read_for_index(@under_way).is_under_way() { @under_way.add_unique(key.0) }
    if stored.read_for_index(@finished).finished_at() is some(at) { @finished.add((key.0, at)) }
  }
}

// A cook's rows are keyed by her id, and can only be read through access.stet.
pub type State {
  pub recipes: store.Table<Text, Recipe, store.InMemory, RecipeIndexes> = store.Table(),
  pub kitchens: store.Table<Text, Private<Kitchen>> = store.Table(),
  pub days: store.Table<(Text, Date), Private<Day>, store.InMemory, DayIndexes> = store.Table(),
}

pub State is store.Tables { recipes as store.key_version(2, by: renormalized) }

fn renormalized(dish: Text) -> Text? { Name.read_saved(dish)?.renormalized().text() }

pub const database = saved_state.Database<State>.new()

// A stored day, for claims to read.
pub spec fn State.day_at(self, key: (Text, Date)) -> Day? {
  stored = try @days.row(key)
  stored.read(private_rows.read_as(stored.owner))
}

// Every stored day has the plan for its own orders, and a record that makes sense.
pub spec fn State.is_valid(self) -> Bool {
  every key: (Text, Date) {
    if @day_at(key) is some(day) { day.is_valid() }
  }
}

// Each day has the orders and the times that it had before.
spec fn State.keeps_orders_of(self, before: State) -> Bool {
  every key: (Text, Date) {
    if @day_at(key) is some(day) { before.day_at(key) is some(was) and day.keeps_orders_of(was) }
  }
}

pub proof fn new_state_is_valid() { claim State {}.is_valid() }

pub fn State.day_under_way(self, cook: Str) -> Date? {
  ((_, date), _) = try @days.find(it => it.under_way, cook)
  date
}

// Returns a day, other than `own`, that the cook finished after `since`.
pub fn State.other_day_finished(self, cook: Str, own: Date, since: Moment) -> Date? {
  later = @days.all_by(it => it.finished).under(cook).after((cook, since)).limit(2).keys()
  later.map(((_, date)) => date).first_where(date => date != own)
}

pub fn State.put_day(edit self, cook: Str, date: Date, take day: Day) {
  claim @day_at((cook, date)) is some(it) and identical(it, old day)
  claim @days.differs_only_at(old @days, (cook, date))

  @days.put((cook, date), Private(cook, day))
}

pub fn State.knows_ingredient(self, name: Name) -> Bool {
  @recipes.count_by(it => it.ingredient, name.text()) > 0
}

// Returns the recipe for a dish, or fails if these orders can't be filled from it.
pub fn State.dish_for(self, orders: [Order], name: Name) -> Dish {
  claim if succeeds {
    result.name == name
      and @recipes.row(name.text()) == result.recipe
      and order.allows(result, orders)
  }

  recipe = @recipes.get(name.text())
    else fail Refusal { reason: :no_recipe, message: "There is no recipe for {name}." }
  order.check_against(orders, name, recipe)
  Dish { name, recipe }
}

// Deletes a removed cook's rows. The library calls it as that cook.
pub fn State.remove_member(edit self, edit tx: Tx, _member_id: Str) {
  State { recipes: _, kitchens: _, days: _ } = self  // A new table won't compile until it's listed.
  @kitchens.remove(tx.user_id)
  _ = @days.remove_range(:under(tx.user_id))
}

pub State is saved_state.Stored {
  keeps_members = true

  fn rules(before: State, after: State, edit tx: Tx) {
    // A new table won't compile until it's listed here.
    State { recipes, kitchens, days } = after
    is_coordinator = tx.role >= coordinator_role

    by_coordinator = recipes.all_changes(before.recipes, (_, _, _) => is_coordinator)
    kept_by_coordinator = tx.keeps_rule("only the coordinator can change a recipe", by_coordinator)
    proved require kept_by_coordinator

    own_kitchen = kitchens.all_changes(before.kitchens, (cook, _, row) => {
      cook == tx.user_id and (row is none or row?.owner == cook)
    })

    kept_own_kitchen = tx.keeps_rule("a cook can change only her own kitchen", own_kitchen)
    proved require kept_own_kitchen

    own_days = days.all_changes(before.days, ((cook, _), old_row, row) => {
      may_edit = is_coordinator or (cook == tx.user_id and old_row is not none)
      may_edit and (row is none or row?.owner == cook)
    })

    kept_own_days = tx.keeps_rule(
      "only the coordinator adds a day, and only she or its cook changes it",
      own_days,
    )
    proved require kept_own_days

    // `remove_member` runs as the cook, and nothing else takes her kitchen away.
    days_stay = days.all_changes(before.days, ((cook, _), _, row) => {
      row is not none or is_coordinator or not kitchens.has(cook)
    })

    kept_days = tx.keeps_rule("a cook can't delete her orders", days_stay)
    proved require kept_days

    // These are proved of every change, and aren't checked as the server runs.
    if not tx.skips_proof {
      proved require if before.is_valid() { after.is_valid() }
      proved require is_coordinator or after.keeps_orders_of(before)
    }
  }
}
