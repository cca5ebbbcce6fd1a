// Chooses how large each dish's batches are. The fewest batches aren't always the quickest, since
// they may all queue for the one big pot while smaller ones stand empty.
//
// A dish's *limit* is the most portions that one of its batches may have.
import ./cooking { Cooking }
import ./forecast
import ./kind { Kind }
import ./kitchen { Kitchen }
import ./order { Dish, Order }
import ./plan { Plan }
import ./refusal { Refusal }

// Enough to answer promptly on the largest day. It's counted and not timed, so the same orders
// always get the same plan.
const search_budget = 1_000_000

// Three sizes of pot for each of four dishes.
const max_combinations = 81

// A day that's within these has all its combinations tried, whatever the budget.
const ordinary_portions = 360
const ordinary_ingredients = 100

// Starts with the largest batches, and keeps each change that gets the tins ready sooner. So of
// the plans that tie, it keeps the first that it tries.
pub fn prepare(kitchen: Kitchen, orders: [Order], dishes: [Dish]) -> Cooking {
  claim if succeeds {
    plan.is_plan_for(result.plan, orders, dishes)
      and result.kitchen == kitchen
      and result.is_fresh()
  }

  choices = dishes.map(dish => batch_limits(kitchen, orders, dish))
  are_few = has_few_combinations(choices)
  budget = if are_few and is_ordinary(orders, dishes) { none } else { search_budget }
  var search = Search(kitchen, orders, dishes, choices.map(limits => limits[0]), budget)

  // Changing one dish at a time gains the most for the least, so that comes first.
  search.try_each_dish(orders, dishes, choices)
  if are_few { search.try_every_combination(orders, dishes, choices) }

  search.best
}

fn has_few_combinations(choices: [List<Int>]) -> Bool {
  var count = 1
  for limits in choices {
    count *= limits.size
    if count > max_combinations { return false }
  }

  true
}

// Returns every way to choose a limit for each dish.
fn combinations_of(choices: [List<Int>]) -> List<List<Int>> {
  var ways: List<List<Int>> = [[]]
  for limits in choices {
    ways = ways.flat_map(way => limits.map(limit => way + [limit]))
  }

  ways
}

fn is_ordinary(orders: [Order], dishes: [Dish]) -> Bool {
  order.portion_count(orders) <= ordinary_portions
    and dishes.all(dish => dish.recipe.steps.sum(step => step.adds.size) <= ordinary_ingredients)
}

// `best` has batches of up to `limits`, and takes `shortest`.
data Search {
  best: Cooking,
  limits: List<Int>,
  shortest: Duration,
  tried: Set<List<Int>>,
  spent: Int,
  budget: Int?,  // None if it may spend any amount.
}

fn Search.new(
  kitchen: Kitchen,
  orders: [Order],
  dishes: [Dish],
  take limits: List<Int>,
  budget: Int?,
) -> Search {
  best = Cooking(kitchen, plan.make(orders, dishes, limits))
  (shortest, spent) = (time_taken(best), effort(best.plan, orders))
  Search { best, tried: Set.of([limits]), limits, shortest, spent, budget }
}

// The best so far has the same kitchen as `before`, and is still a fresh plan for these orders.
spec fn Search.stays_right(self, before: Search, orders: [Order], dishes: [Dish]) -> Bool {
  @best.kitchen == before.best.kitchen
    and (if before.best.is_fresh() { @best.is_fresh() })
    and if plan.is_plan_for(before.best.plan, orders, dishes) {
      plan.is_plan_for(@best.plan, orders, dishes)
    }
}

fn Search.is_over_budget(self) -> Bool { @budget is some(most) and @spent > most }

// Lowers each dish's limit in turn, with the others at the best so far.
fn Search.try_each_dish(edit self, orders: [Order], dishes: [Dish], choices: [List<Int>]) {
  claim @stays_right(old self, orders, dishes)

  for dish, limits in choices {
    for limit in limits[1..] {
      var lowered = copy @limits
      lowered[dish] = limit
      match @consider(orders, dishes, lowered) {
        :tried => {}
        :too_many_tasks => break  // A lower limit would make more batches still.
        :over_budget => return
      }
    }
  }
}

fn Search.try_every_combination(edit self, orders: [Order], dishes: [Dish], choices: [List<Int>]) {
  claim @stays_right(old self, orders, dishes)

  for limits in combinations_of(choices) {
    match @consider(orders, dishes, limits) {
      :tried | :too_many_tasks => {}
      :over_budget => return
    }
  }
}

type Outcome = tried | too_many_tasks | over_budget

// Keeps these limits if they're ready sooner.
fn Search.consider(edit self, orders: [Order], dishes: [Dish], take limits: List<Int>) -> Outcome {
  claim @stays_right(old self, orders, dishes)

  if @is_over_budget() { return :over_budget }
  if not @tried.add(limits) { return :tried }
  made: Plan? = plan.make(orders, dishes, limits) catch Refusal { reason: :too_many_tasks, .. } {
    none
  }

  // A plan that's given up has cost about as much as any other.
  @spent += effort(made else @best.plan, orders)
  if @is_over_budget() { return :over_budget }

  trial = Cooking(@best.kitchen, made else return :too_many_tasks)
  taken = time_taken(trial)
  if taken < @shortest { (@best, @shortest, @limits) = (trial, taken, limits) }

  :tried
}

// Returns the limit that each size of pot gives, highest first, or fails if the kitchen can't
// make the dish.
fn batch_limits(kitchen: Kitchen, orders: [Order], dish: Dish) -> List<Int> {
  if kitchen.burners.is_empty() and dish.recipe.steps.any(step => step.work.needs_burner) {
    fail Refusal { reason: :no_burner, message: "The kitchen has no burner for {dish.name}." }
  }

  ordered = orders.sum(order => order.portions.get(dish.name) else 0)
  capacities = dish.recipe.pots_needed().map(needed => capacity(kitchen, dish, needed))

  // Batches are never joined, so each has to fit a pot of every kind.
  most = min(capacities.min() else return [ordered], ordered)
  var limits = kitchen.pots.map(pot => min(pot.ml / dish.recipe.ml_per_portion, most))
  limits.retain(limit => limit > 0)
  limits.sort_by(limit => -limit)

  // Limits that give as many batches give the same ones.
  limits.dedup_by(limit => ordered.ceil_div(limit))
  limits
}

// Returns how many portions her largest pot of this kind holds, or fails if none holds any.
fn capacity(kitchen: Kitchen, dish: Dish, needed: Kind) -> Int {
  largest = kitchen.pots.filter_map(pot => if pot.is_of(needed) { pot.ml } else { none }).max()
  if largest is some(ml) and ml >= dish.recipe.ml_per_portion {
    return ml / dish.recipe.ml_per_portion
  }

  fail Refusal {
    reason: :no_pot,
    message: if largest is none and not kitchen.pots.is_empty() {
      "The kitchen has no pot of kind \"{needed}\" for {dish.name}."
    } else {
      "No {needed} is large enough for a portion of {dish.name}."
    },
  }
}

fn time_taken(cooking: Cooking) -> Duration {
  start = Moment.epoch()
  forecast.afresh(cooking, start, start).ready_at - start
}

// Roughly what it costs to make a plan or to forecast it, whichever is more.
fn effort(made: Plan, orders: [Order]) -> Int {
  // A plan goes through an order's `without` for each of its dishes, and looks in it for each
  // ingredient of each portion.
  names = orders.sum(order => order.without.size)
  lookups = made.tasks.sum(task => {
    :cook(step) = task.action else return 0
    task.tins.size * made.dishes[task.dish].recipe.steps[step].adds.size
  })

  // A forecast copies every task, and looks at every batch each time that a task ends.
  max(5 * names + lookups / 2, made.tasks.size * (100 + made.batch_count))
}
