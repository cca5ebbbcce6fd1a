// Chooses how large each dish's batches are. The fewest batches aren't always the quickest, since
// they may all queue for the one big pot while smaller ones stand empty.
import ./cooking { Cooking }
import ./forecast
import ./kind { Kind }
import ./kitchen { Kitchen }
import ./order { Dish, Order }
import ./plan { Plan }
import ./refusal { Refusal }

// Enough to answer promptly on the largest day. It's counted and not timed, so the same orders
// always get the same plan.
const search_budget = 1_000_000

// Three sizes of pot for each of four dishes.
const max_combinations = 81

// A day that's within these has all its combinations tried, whatever the budget.
const ordinary_portions = 360
const ordinary_ingredients = 100

// Starts with the largest batches, and keeps each change that gets the tins ready sooner.
pub fn prepare(kitchen: Kitchen, orders: [Order], dishes: [Dish]) -> Cooking {
  claim if succeeds {
    plan.is_plan_for(result.plan, orders, dishes)
      and result.kitchen == kitchen
      and result.is_fresh()
  }

  choices = dishes.map(dish => batch_limits(kitchen, orders, dish))
  combinations = combinations_of(choices)
  has_budget = combinations.is_empty() or not is_ordinary(orders, dishes)
  var search = Search(kitchen, orders, dishes, choices.map(sizes => sizes[0]), has_budget)

  // Changing one dish at a time gains the most for the least, so that comes first.
  for dish, sizes in choices {
    for size in sizes[1..] {
      var smaller = copy search.limits
      smaller[dish] = size
      if not search.consider(orders, dishes, smaller) { break }
    }
  }

  for limits in combinations { _ = search.consider(orders, dishes, limits) }

  search.best
}

// Returns every way to choose a size for each dish, or none at all if there are too many.
fn combinations_of(choices: [List<Int>]) -> List<List<Int>> {
  var ways: List<List<Int>> = [[]]
  for sizes in choices {
    if ways.size * sizes.size > max_combinations { return [] }
    ways = ways.flat_map(way => sizes.map(size => way + [size]))
  }

  ways
}

fn is_ordinary(orders: [Order], dishes: [Dish]) -> Bool {
  order.portion_count(orders) <= ordinary_portions
    and dishes.all(dish => dish.recipe.steps.sum(step => step.adds.size) <= ordinary_ingredients)
}

// `best` has batches of up to `limits`, and takes `shortest`.
data Search {
  best: Cooking,
  limits: List<Int>,
  shortest: Duration,
  tried: Set<List<Int>>,
  spent: Int,
  has_budget: Bool,
}

fn Search.new(
  kitchen: Kitchen,
  orders: [Order],
  dishes: [Dish],
  take limits: List<Int>,
  has_budget: Bool,
) -> Search {
  best = Cooking(kitchen, plan.make(orders, dishes, limits))
  (shortest, spent) = (time_taken(best), effort(best.plan, orders))
  Search { best, tried: Set.of([limits]), limits, shortest, spent, has_budget }
}

fn Search.is_spent(self) -> Bool { @has_budget and @spent > search_budget }

// Keeps these sizes if they're ready sooner. Returns false if they take too many tasks, or the
// budget is spent.
fn Search.consider(edit self, orders: [Order], dishes: [Dish], take limits: List<Int>) -> Bool {
  claim @best.kitchen == old @best.kitchen
  claim if (old @best).is_fresh() { @best.is_fresh() }
  claim if plan.is_plan_for(old @best.plan, orders, dishes) {
    plan.is_plan_for(@best.plan, orders, dishes)
  }

  if @is_spent() { return false }
  if not @tried.add(limits) { return true }
  made: Plan? = plan.make(orders, dishes, limits) catch Refusal { reason: :too_many_tasks, .. } {
    none
  }

  // A plan that's given up has cost about as much as any other.
  @spent += effort(made else @best.plan, orders)
  if @is_spent() { return false }

  trial = Cooking(@best.kitchen, made else return false)
  taken = time_taken(trial)
  if taken < @shortest { (@best, @shortest, @limits) = (trial, taken, limits) }

  true
}

// Returns how many portions each size of pot can take, largest first, or fails if the kitchen can't
// make the dish.
fn batch_limits(kitchen: Kitchen, orders: [Order], dish: Dish) -> List<Int> {
  if kitchen.burners.is_empty() and dish.recipe.steps.any(step => step.work.needs_burner) {
    fail Refusal { reason: :no_burner, message: "The kitchen has no burner for {dish.name}." }
  }

  ordered = orders.sum(order => order.portions.get(dish.name) else 0)
  capacities = dish.recipe.pots_needed().map(needed => capacity(kitchen, dish, needed))

  // Batches are never joined, so each has to fit a pot of every kind.
  most = min(capacities.min() else return [ordered], ordered)
  var limits = kitchen.pots.map(pot => min(pot.ml / dish.recipe.ml_per_portion, most))
  limits.retain(limit => limit > 0)
  limits.sort_by(limit => -limit)

  // Sizes that give as many batches give the same ones.
  limits.dedup_by(limit => ordered.ceil_div(limit))
  limits
}

// Returns how many portions her largest pot of this kind holds, or fails if none holds any.
fn capacity(kitchen: Kitchen, dish: Dish, needed: Kind) -> Int {
  largest = kitchen.pots.filter_map(pot => if pot.is_of(needed) { pot.ml } else { none }).max()
  if largest is some(ml) and ml >= dish.recipe.ml_per_portion {
    return ml / dish.recipe.ml_per_portion
  }

  fail Refusal {
    reason: :no_pot,
    message: if largest is none and not kitchen.pots.is_empty() {
      "The kitchen has no pot of kind \"{needed}\" for {dish.name}."
    } else {
      "No {needed} is large enough for a portion of {dish.name}."
    },
  }
}

fn time_taken(cooking: Cooking) -> Duration {
  start = Moment.epoch()
  forecast.afresh(cooking, start, start).ready_at - start
}

// Roughly what it costs to make a plan or to forecast it, whichever is more.
fn effort(made: Plan, orders: [Order]) -> Int {
  // A plan goes through an order's `without` for each of its dishes, and looks in it for each
  // ingredient of each portion.
  names = orders.sum(order => order.without.size)
  lookups = made.tasks.sum(task => {
    :cook(step) = task.action else return 0
    task.tins.size * made.dishes[task.dish].recipe.steps[step].adds.size
  })

  // A forecast copies every task, and looks at every batch each time that a task ends.
  max(5 * names + lookups / 2, made.tasks.size * (100 + made.batch_count))
}
