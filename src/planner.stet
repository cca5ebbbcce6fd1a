// Chooses how large each dish's batches are. The fewest batches aren't always the quickest, since
// they may all queue for the one big pot while smaller ones stand empty.
import ./cooking { Cooking }
import ./forecast
import ./kind { Kind }
import ./kitchen { Kitchen }
import ./order { Dish, Order }
import ./plan { Plan }
import ./refusal { Refusal }

// Enough to try every size on an ordinary day, and to answer promptly on the largest. It's counted
// and not timed, so the same orders always get the same plan.
const search_budget = 1_000_000

// Starts with the largest batches, and keeps each smaller size that gets the tins ready sooner.
pub fn prepare(kitchen: Kitchen, orders: [Order], dishes: [Dish]) -> Cooking {
  claim if succeeds {
    plan.is_plan_for(result.plan, orders, dishes)
      and result.kitchen == kitchen
      and result.is_fresh()
  }

  choices = dishes.map(dish => batch_limits(kitchen, orders, dish))
  var limits = choices.map(sizes => sizes[0])
  var best = Cooking(kitchen, plan.make(orders, dishes, limits))
  var shortest = time_taken(best), spent = effort(best.plan, orders)

  for dish, sizes in choices {
    for size in sizes[1..] {
      var smaller = copy limits
      smaller[dish] = size
      made: Plan? = plan.make(
        orders, dishes, smaller,
      ) catch Refusal { reason: :too_many_tasks, .. } {
        none
      }

      // A plan that's given up has cost about as much as any other.
      spent += effort(made else best.plan, orders)
      if spent > search_budget { return best }

      trial = Cooking(kitchen, made else break)
      taken = time_taken(trial)
      if taken < shortest { (best, shortest, limits) = (trial, taken, smaller) }
    }
  }

  best
}

// Returns how many portions each size of pot can take, largest first, or fails if the kitchen can't
// make the dish.
fn batch_limits(kitchen: Kitchen, orders: [Order], dish: Dish) -> List<Int> {
  if kitchen.burners.is_empty() and dish.recipe.steps.any(step => step.work.needs_burner) {
    fail Refusal { reason: :no_burner, message: "The kitchen has no burner for {dish.name}." }
  }

  ordered = orders.sum(order => order.portions.get(dish.name) else 0)
  capacities = dish.recipe.pots_needed().map(needed => capacity(kitchen, dish, needed))

  // Batches are never joined, so each has to fit a pot of every kind.
  most = min(capacities.min() else return [ordered], ordered)
  var limits = kitchen.pots.map(pot => min(pot.ml / dish.recipe.ml_per_portion, most))
  limits.retain(limit => limit > 0)
  limits.sort_by(limit => -limit)
  limits.dedup()
  limits
}

// Returns how many portions her largest pot of this kind holds, or fails if none holds any.
fn capacity(kitchen: Kitchen, dish: Dish, needed: Kind) -> Int {
  largest = kitchen.pots.filter_map(pot => if pot.is_of(needed) { pot.ml } else { none }).max()
  if largest is some(ml) and ml >= dish.recipe.ml_per_portion {
    return ml / dish.recipe.ml_per_portion
  }

  fail Refusal {
    reason: :no_pot,
    message: if largest is none and not kitchen.pots.is_empty() {
      "The kitchen has no pot of kind \"{needed}\" for {dish.name}."
    } else {
      "No {needed} is large enough for a portion of {dish.name}."
    },
  }
}

fn time_taken(cooking: Cooking) -> Duration {
  start = Moment.epoch()
  forecast.of(cooking, start, start).ready_at - start
}

// Roughly what it costs to make a plan or to forecast it, whichever is more.
fn effort(made: Plan, orders: [Order]) -> Int {
  // A plan goes through an order's `without` for each of its dishes, and looks in it for each
  // ingredient of each portion.
  names = orders.sum(order => order.without.size)
  lookups = made.tasks.sum(task => {
    :cook(step) = task.action else return 0
    task.tins.size * made.dishes[task.dish].recipe.steps[step].adds.size
  })

  // A forecast copies every task, and looks at every batch each time that a task ends.
  max(5 * names + lookups / 2, made.tasks.size * (100 + made.batch_count))
}
