// The coordinator enters recipes.
import error
import json { Json }
import server/http { Request, Response }
import server/verbs { Verbs }
import ./access { Coordinator }
import ./day { Day }
import ./kind
import ./local_time
import ./name { Name }
import ./order
import ./recipe { Recipe }
import ./recipe_change { RecipeChange }
import ./refusal { Refusal }
import ./similar { Lookalikes }
import ./state { database, State }

pub fn add_routes(edit router: http.Router<Text>) {
  router.read("GET /recipes", list)
  router.read("GET /recipes/:dish", show)

  // allow(mass-assignment): the coordinator sets every field of a recipe
  router.write("PUT /recipes/:dish", save)
  router.write("DELETE /recipes/:dish", delete)
}

data Dishes is Json { dishes: List<Text> }

fn list(_: Coordinator, request: Request) -> Dishes {
  database.read(request, state => Dishes { dishes: state.recipes.all().keys() })
}

fn show(_: Coordinator, request: Request, dish: Name) -> Recipe {
  database.read(request, state => error.found(state.recipes.get(dish.text())))
}

fn save(caller: Coordinator, request: Request, dish: Name, recipe: Recipe) -> Response {
  if not recipe.optional.all(name => recipe.has(name)) {
    fail error.with_field(error.bad_request("no step adds this optional ingredient"), "optional")
  }

  check_kinds(recipe)
  database.write(request, caller, (state, tx) => {
    change = RecipeChange(dish, state.recipes.get(dish.text()), recipe)
    state.recipes.put(dish.text(), recipe)
    check_coming_orders(caller, state, change, tx.now)
    http.json_of(200, recipe)
  })
}

// Fails if a step's work can't be done in its kind.
fn check_kinds(recipe: Recipe) {
  for at, step in recipe.steps {
    problem = if step.work.needs_burner and recipe.kind_at(at) == kind.bowl {
      error.bad_request("must name a kind of pot, since a bowl can't go on a burner")
    } else if step.work is :prep and step.pot_kind is some(named) and named != kind.bowl {
      error.bad_request("can only be bowl in a prep step")
    } else {
      continue
    }

    fail error.with_field(problem, "steps[{at}].pot_kind")
  }
}

fn delete(caller: Coordinator, request: Request, dish: Name) -> Response {
  database.write(request, caller, (state, tx) => {
    change = RecipeChange(dish, error.found(state.recipes.get(dish.text())), none)
    state.recipes.remove(dish.text())
    check_coming_orders(caller, state, change, tx.now)
    http.empty(204)
  })
}

// Fails if orders that are still to be cooked no longer suit this dish's recipe. Otherwise a cook
// would only find that out in the morning.
fn check_coming_orders(caller: Coordinator, state: State, change: RecipeChange, now: Moment) {
  var unwanted = Set<Name>()
  check_days(caller, state, change.dish, now, day => {
    // A day that has begun keeps its recipes, but a reset would plan it from this one.
    change.check_replacements(day.orders)
    if not day.has_begun() { _ = state.dish_for(day.orders, change.dish) }
    unwanted.extend(order.unwanted_in(day.orders, change.dish))
  })

  // Any day's other refusals come before this one.
  lookalikes = Lookalikes(change.dish, change.added, unwanted.into_list())
  if lookalikes.is_empty() { return }
  check_days(caller, state, change.dish, now, day => lookalikes.check(day.orders))
}

// Checks each day from today on that has orders for the dish, and says which one a refusal is for.
fn check_days(
  caller: Coordinator,
  state: State,
  dish: Name,
  now: Moment,
  check_day: fn(Day) fails Refusal,
) {
  for (cook, date) in state.days.all_by(it => it.date).from(local_time.date_at(now)).keys() {
    day = access.overseer_for(caller, cook).day(state, date)
    if not day.orders.any(order => order.portions.has(dish)) { continue }
    refusal.as_conflict(() => check_day(day) catch Refusal(found) {
      advice: Text = if day.has_begun() {
        "Wait until {date} is over."
      } else {
        "Change the orders for {date} first."
      }

      fail Refusal { ..found, message: "{advice} {found.message}" }
    })
  }
}
