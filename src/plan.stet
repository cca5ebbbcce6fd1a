// Turns a day's orders into tasks. Each dish is divided into batches, and a batch is divided again
// just before an ingredient goes in that only some of its portions were ordered with.
import ./name { Name }
import ./order { Dish, Order }
import ./recipe { Work }
import ./refusal { Refusal }

// A portion is known by its tin, which is the position of its order. A tin that gets two portions
// of a dish is listed twice.
pub type Tin = Size
pub type TaskId = Size

pub data SetAside { without: Name, portions: Size, batch: Size }

// A batch's last task is `fill`, which empties its pot into the tins and rinses it.
pub type Action = cook(step: Size) | set_aside(SetAside) | fill

// `tins` lists the portions that are in the batch as the task begins. `after` is the task that has
// to be done first, which is always an earlier one.
pub data Task {
  dish: Size,
  batch: Size,
  action: Action,
  tins: List<Tin>,
  after: TaskId?,
  seconds: Int,
  work: Work,
  pot_ml: Int?,  // The room that it needs in a pot, or none if the batch isn't in one.
}

pub data Plan { dishes: List<Dish>, tasks: List<Task> = [], batch_count: Size = 0 }

pub const max_tasks = 1_000
const seconds_to_set_aside = 60
const seconds_to_rinse = 60
const seconds_to_fill_a_portion = 10

// How many portions of a dish these tasks put in a tin.
pub spec fn filled(tasks: [Task], dish: Int, tin: Int) -> Int {
  tasks.sum(task => if task.dish == dish and task.action is :fill {
    portions_in(task.tins, tin)
  } else {
    0
  })
}

pub spec fn portions_in(tins: [Tin], tin: Int) -> Int { tins.count(each => each == tin) }

pub spec fn refuses(orders: [Order], tin: Int, name: Name) -> Bool {
  orders.get(tin) is some(order) and order.without.has(name)
}

// Either all of these portions were ordered without the ingredient, or none was.
pub spec fn agree_on(orders: [Order], tins: [Tin], name: Name) -> Bool {
  every a in tins {
    every b in tins { refuses(orders, a, name) == refuses(orders, b, name) }
  }
}

// A step's portions agree on each of its ingredients, and it asks for a pot with room for them all.
pub spec fn suits_recipe(task: Task, orders: [Order], dishes: [Dish]) -> Bool {
  dish = dishes.get(task.dish) else return false
  recipe = dish.recipe
  if task.pot_ml is some(ml) and ml != task.tins.size * recipe.ml_per_portion { return false }
  if task.work.needs_pot and task.pot_ml is none { return false }
  :cook(at) = task.action else return true
  step = recipe.steps.get(at) else return false
  task.work == step.work
    and every ingredient in step.adds { agree_on(orders, task.tins, ingredient.name) }
}

// No portion joins a batch along the way, so it has only met what its own tasks added.
pub spec fn comes_from(tasks: [Task], after: TaskId?, tins: [Tin]) -> Bool {
  earlier = after else return true
  earlier < tasks.size and every tin in tins { tasks[earlier].tins.has(tin) }
}

pub spec fn is_sound(tasks: [Task], orders: [Order], dishes: [Dish]) -> Bool {
  every task in tasks {
    suits_recipe(task, orders, dishes) and comes_from(tasks, task.after, task.tins)
  }
}

spec fn extends(tasks: [Task], before: [Task]) -> Bool {
  before.size <= tasks.size and every id, task in before { tasks[id].tins == task.tins }
}

// The batches add up to exactly the portions ordered.
pub spec fn adds_up(tasks: [Task], orders: [Order], dishes: [Dish]) -> Bool {
  every at, dish in dishes {
    every tin, order in orders {
      filled(tasks, at, tin) == (order.portions.get(dish.name) else 0)
    }
  }
}

pub spec fn is_plan_for(plan: Plan, orders: [Order], dishes: [Dish]) -> Bool {
  identical(plan.dishes, dishes)
    and is_sound(plan.tasks, orders, dishes)
    and adds_up(plan.tasks, orders, dishes)
}

// `limits` has the most portions that one batch may have, for each dish.
pub fn make(orders: [Order], dishes: [Dish], limits: [Int]) -> Plan {
  require limits.size == dishes.size

  claim if succeeds { is_plan_for(result, orders, dishes) }

  // Portions that leave out the same things are kept together, so that fewer batches are mixed.
  diets = orders.map(order => order.without.map(name => name.text()).sorted().join(","))

  var plan = Plan { dishes }
  for dish, limit in limits {
    invariant every each: Int {
      every tin, order in orders {
        filled(plan.tasks, each, tin)
          == if 0 <= each < dish { order.portions.get(dishes[each].name) else 0 } else { 0 }
      }
    }

    portions = portions_of(orders, dishes[dish].name).sorted_by(tin => diets[tin][..])
    plan.add_batches(orders, dish, divide(portions, limit))
  }

  plan
}

fn portions_of(orders: [Order], dish: Name) -> List<Tin> {
  claim every tin, order in orders {
    portions_in(result, tin) == (order.portions.get(dish) else 0)
  }

  var tins = List<Tin>()
  for tin, order in orders {
    invariant every each, other in orders {
      portions_in(tins, each) == if each < tin { other.portions.get(dish) else 0 } else { 0 }
    }

    tins.grow_by(order.portions.get(dish) else 0, tin)
  }

  tins
}

// Makes as few batches as the limit allows, and makes them as even as it can.
fn divide(tins: [Tin], limit: Int) -> List<List<Tin>> {
  require limit >= 1
  claim every batch in result { 1 <= batch.size <= limit }
  claim every tin: Int {
    result.sum(batch => portions_in(batch, tin)) == portions_in(tins, tin)
  }

  var batches = List<List<Tin>>(), done = 0
  while done < tins.size {
    left = tins.size - done
    size = left.ceil_div(left.ceil_div(limit))
    batches.push(copy tins[done..done + size])
    done += size
  }

  batches
}

// Returns whether an ingredient goes into a batch.
pub fn goes_in(orders: [Order], tins: [Tin], name: Name) -> Bool {
  claim result == every tin in tins { not refuses(orders, tin, name) }

  not tins.any(tin => orders[tin].without.has(name))
}

// The portions that have been planned into a tin, or are still in this batch.
spec fn accounted_for(tasks: [Task], batch: Batch, dish: Int, tin: Int) -> Int {
  filled(tasks, dish, tin) + if dish == batch.dish { portions_in(batch.tins, tin) } else { 0 }
}

// A batch whose tasks are being written.
data Batch {
  dish: Size,
  number: Size,
  tins: List<Tin>,
  last_task: TaskId?,
  is_in_pot: Bool = false,
}

fn Plan.add_batches(edit self, orders: [Order], dish: Size, batches: [List<Tin>]) {
  proved require is_sound(@tasks, orders, @dishes)
  claim if succeeds { is_sound(@tasks, orders, @dishes) }
  claim identical(@dishes, old @dishes)
  claim if succeeds {
    every each: Int, tin: Int {
      filled(@tasks, each, tin)
        == filled(old @tasks, each, tin)
          + if each == dish { batches.sum(tins => portions_in(tins, tin)) } else { 0 }
    }
  }

  for tins in batches { @add_batch(orders, dish, tins, 0, none) }
}

// Adds the tasks that take these portions from `first_step` to their tins.
fn Plan.add_batch(
  edit self,
  orders: [Order],
  dish: Size,
  tins: [Tin],
  first_step: Size,
  after: TaskId?,
) {
  proved require is_sound(@tasks, orders, @dishes) and comes_from(@tasks, after, tins)
  claim if succeeds {
    is_sound(@tasks, orders, @dishes) and extends(@tasks, old @tasks)
  }

  claim identical(@dishes, old @dishes)
  claim if succeeds {
    every each: Int, tin: Int {
      filled(@tasks, each, tin)
        == filled(old @tasks, each, tin) + if each == dish { portions_in(tins, tin) } else { 0 }
    }
  }

  steps = @dishes[dish].recipe.steps
  var batch = Batch { dish, number: @batch_count, tins, last_task: after }
  @batch_count += 1

  spec whole = batch
  for at in first_step..steps.size {
    invariant comes_from(@tasks, batch.last_task, batch.tins)

    step = steps[at]
    for done, ingredient in step.adds {
      invariant every earlier in step.adds[..done] { agree_on(orders, batch.tins, earlier.name) }
      invariant is_sound(@tasks, orders, @dishes) and extends(@tasks, old @tasks)
      invariant comes_from(@tasks, batch.last_task, batch.tins)
      invariant every each: Int, tin: Int {
        accounted_for(@tasks, batch, each, tin) == accounted_for(old @tasks, whole, each, tin)
      }

      // allow(may-not-terminate): each batch that's set aside is smaller, and has one more ingredient that none of it wants
      @separate(orders, edit batch, at, ingredient.name)
    }

    @add_task(edit batch, :cook(at), step.work, step.seconds_for(batch.tins.size))
  }

  rinsing = if batch.is_in_pot { seconds_to_rinse } else { 0 }
  @add_task(edit batch, :fill, :prep, batch.tins.size * seconds_to_fill_a_portion + rinsing)
}

// If only some of the batch was ordered without this ingredient, that part becomes a new batch.
fn Plan.separate(edit self, orders: [Order], edit batch: Batch, step: Size, name: Name) {
  proved require is_sound(@tasks, orders, @dishes)
    and comes_from(@tasks, batch.last_task, batch.tins)
  claim if succeeds {
    is_sound(@tasks, orders, @dishes) and extends(@tasks, old @tasks)
  }

  claim if succeeds {
    comes_from(@tasks, batch.last_task, batch.tins) and agree_on(orders, batch.tins, name)
  }

  claim every tin in batch.tins { (old batch.tins).has(tin) }
  claim identical(@dishes, old @dishes) and batch.dish == old batch.dish
  claim if succeeds {
    every dish: Int, tin: Int {
      accounted_for(@tasks, batch, dish, tin) == accounted_for(old @tasks, old batch, dish, tin)
    }
  }

  aside = batch.tins.filter(tin => orders[tin].without.has(name))
  if aside.is_empty() or aside.size == batch.tins.size { return }

  // Before the first step there's no food to set aside, so the two just start apart.
  if batch.last_task is not none {
    set_aside = SetAside { without: name, portions: aside.size, batch: @batch_count }
    @add_task(edit batch, :set_aside(set_aside), :prep, seconds_to_set_aside)
  }

  batch.tins.retain(tin => not orders[tin].without.has(name))
  @add_batch(orders, batch.dish, aside, step, batch.last_task)
}

fn Plan.add_task(edit self, edit batch: Batch, take action: Action, work: Work, seconds: Int) {
  if @tasks.size >= max_tasks {
    fail Refusal { reason: :too_many_tasks, message: "These orders take over {max_tasks} tasks." }
  }

  // Once a batch is in a pot, it stays there until its tins are filled.
  if work.needs_pot { batch.is_in_pot = true }
  ml = batch.tins.size * @dishes[batch.dish].recipe.ml_per_portion
  @tasks.push(Task {
    dish: batch.dish,
    batch: batch.number,
    action,
    tins: batch.tins,
    after: batch.last_task,
    seconds,
    work,
    pot_ml: if batch.is_in_pot { ml } else { none },
  })

  batch.last_task = @tasks.size - 1
}
