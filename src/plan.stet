// Turns a day's orders into tasks. Each dish is divided into batches, and a batch is divided again
// just before an ingredient goes in that only some of its portions were ordered with.
part plan_rules

import server/store
import ./kind { Kind }
import ./name { Name }
import ./order { Dish, Order }
import ./recipe { Step, Work, kind_of }
import ./refusal { Refusal }

// A portion is known by its tin, which is the position of its order. A tin that gets two portions
// of a dish is listed twice.
pub type Tin = Size
pub type TaskId = Size

pub data SetAside { without: Name, portions: Size, batch: Size }

// `empty` moves a batch from its pot to a bowl, and rinses the pot. A batch's last task is `fill`,
// which puts it into the tins, and rinses any pot that it was in.
pub type Action = cook(step: Size) | set_aside(SetAside) | fill | empty

// The kind of pot that a task needs, and the room that its batch takes in that.
pub data PotNeed { kind: Kind, ml: Int }

// `tins` lists the portions that are in the batch as the task begins. `after` is the task that has
// to be done first, which is always an earlier one.
pub data Task {
  dish: Size,
  batch: Size,
  action: Action,
  tins: List<Tin>,
  after: TaskId?,
  seconds: Int,
  work: Work,
  pot: PotNeed?,  // None while its batch isn't in a pot.
}

// A task as older builds saved it. Its `pot_kind` means nothing unless it has a `pot_ml`.
data TaskV1 {
  dish: Size,
  batch: Size,
  action: Action,
  tins: List<Tin>,
  after: TaskId?,
  seconds: Int,
  work: Work,
  pot_ml: Int?,
  pot_kind: Kind = kind.plain,
}

pub TaskV1 is store.Row

pub Task is store.Row {
  version = 2
  fn upgrade(take old: TaskV1) -> Task {
    TaskV1 { dish, batch, action, tins, after, seconds, work, pot_ml, pot_kind } = take old
    pot = if pot_ml is some(ml) { PotNeed { kind: pot_kind, ml } } else { none }
    Task { dish, batch, action, tins, after, seconds, work, pot }
  }
}

pub data Plan { dishes: List<Dish>, tasks: List<Task> = [], batch_count: Size = 0 }

pub const max_tasks = 1_000
const seconds_to_set_aside = 60
const seconds_to_empty = 120
const seconds_to_rinse = 60
const seconds_to_fill_a_portion = 10

// `limits` has the most portions that one batch may have, for each dish.
pub fn make(orders: [Order], dishes: [Dish], limits: [Int]) -> Plan {
  require limits.size == dishes.size

  claim if succeeds { is_plan_for(result, orders, dishes) }

  var plan = Plan { dishes }
  for dish, limit in limits {
    invariant every at, each in dishes {
      every action: Action, tin: Int {
        if is_to_come(action, each, 0) {
          handled(plan.tasks, at, action, tin)
            == if at < dish { ordered(orders, each.name, tin) } else { 0 }
        }
      }
    }

    // Portions that leave out the same things are kept together, so that fewer batches are mixed.
    diets = diets_for(orders, dishes[dish])
    portions = portions_of(orders, dishes[dish].name).sorted_by(tin => diets[tin][..])
    plan.add_batches(orders, dish, divide(portions, limit))
  }

  plan
}

// Returns what each tin's portions of this dish leave out.
fn diets_for(orders: [Order], dish: Dish) -> List<Text> {
  names = dish.recipe.names()
  orders.map(order => {
    if not order.portions.has(dish.name) { return Text() }
    var left_out = List<Str>()
    for name in order.without {
      if names.has(name) { left_out.push(name.as_str()) }
    }

    left_out.sorted().join(",")
  })
}

fn portions_of(orders: [Order], dish: Name) -> List<Tin> {
  claim every tin: Int { portions_in(result, tin) == ordered(orders, dish, tin) }

  var tins = List<Tin>()
  for tin, order in orders {
    invariant every each: Int {
      portions_in(tins, each) == if each < tin { ordered(orders, dish, each) } else { 0 }
    }

    tins.grow_by(order.portions.get(dish) else 0, tin)
  }

  tins
}

// Makes as few batches as the limit allows, and makes them as even as it can.
fn divide(tins: [Tin], limit: Int) -> List<List<Tin>> {
  require limit >= 1
  claim every batch in result { 1 <= batch.size <= limit }
  claim every tin: Int {
    result.sum(batch => portions_in(batch, tin)) == portions_in(tins, tin)
  }

  var batches = List<List<Tin>>(), done = 0
  while done < tins.size {
    left = tins.size - done
    size = left.ceil_div(left.ceil_div(limit))
    batches.push(copy tins[done..done + size])
    done += size
  }

  batches
}

// Returns whether an ingredient goes into a batch.
pub fn goes_in(orders: [Order], tins: [Tin], name: Name) -> Bool {
  claim result == every tin in tins { not refuses(orders, tin, name) }

  not tins.any(tin => orders[tin].without.has(name))
}

// The portions that have been planned for an action, or that `batch` will take to it from `step`.
spec fn Plan.accounts_for(
  self,
  batch: Batch,
  step: Int,
  dish: Int,
  action: Action,
  tin: Int,
) -> Int {
  is_ahead = dish == batch.dish and @dishes.get(dish) is some(own) and is_to_come(action, own, step)
  handled(@tasks, dish, action, tin) + if is_ahead { portions_in(batch.tins, tin) } else { 0 }
}

// No portion has been lost or repeated since the plan was `before`, and `whole` was at
// `first_step`.
spec fn Plan.carries_on(
  self,
  batch: Batch,
  step: Int,
  before: Plan,
  whole: Batch,
  first_step: Int,
) -> Bool {
  every dish: Int, action: Action, tin: Int {
    action is :set_aside(_) | :empty
      or @accounts_for(batch, step, dish, action, tin)
        == before.accounts_for(whole, first_step, dish, action, tin)
  }
}

// A batch whose tasks are being written. `pot_kind` is none while it isn't in a pot.
data Batch { dish: Size, number: Size, tins: List<Tin>, last_task: TaskId?, pot_kind: Kind? = none }

// The tasks so far are sound, and the next batch's number hasn't been used.
spec fn Plan.is_sound_so_far(self, orders: [Order]) -> Bool {
  is_sound(@tasks, orders, @dishes) and every task in @tasks { task.batch < @batch_count }
}

// Only tasks of `batch`, and of newer batches, have been added since `before`.
spec fn Plan.extends(self, before: Plan, batch: Size) -> Bool {
  identical(@dishes, before.dishes)
    and @batch_count >= before.batch_count
    and before.tasks.is_prefix_of(@tasks)
    and every id in before.tasks.size..@tasks.size {
      @tasks[id].batch == batch or @tasks[id].batch >= before.batch_count
    }
}

// The batch is just what its last task left, and `step` is its next.
spec fn is_at(tasks: [Task], orders: [Order], batch: Batch, step: Int) -> Bool {
  batch.tins.size > 0
    and steps_had(tasks, batch.last_task) == step
    and is_last_of(tasks, batch.number, batch.last_task)
    and if batch.last_task is some(id) {
      tasks.get(id) is some(last)
        and last.dish == batch.dish
        and leaves(last, batch.number, batch.tins, orders)
    }
    and batch.pot_kind == pot_left_by(tasks, batch.last_task, batch.number)
    and batch.pot_kind != kind.bowl
}

// The batch is in no pot, or in one of this step's kind.
spec fn Plan.is_ready_for(self, batch: Batch, step: Int) -> Bool {
  dish = @dishes.get(batch.dish) else return false
  0 <= step < dish.recipe.steps.size
    and if batch.pot_kind is some(own) { own == kind_of(dish.recipe.steps, step) }
}

proof fn later_tasks_change_no_steps(before: [Task], tasks: [Task], last: TaskId?) {
  require before.is_prefix_of(tasks), last is none or last is some(id) and id < before.size
  claim steps_had(tasks, last) == steps_had(before, last)
}

proof fn stays_sound(tasks: [Task], task: Task, orders: [Order], dishes: [Dish]) {
  require is_sound(tasks, orders, dishes)
  require suits_recipe(task, orders, dishes), follows(tasks, task, orders, dishes)
  claim is_sound(tasks + [task], orders, dishes)
}

fn Plan.add_batches(edit self, orders: [Order], dish: Size, batches: [List<Tin>]) {
  proved require dish < @dishes.size
  proved require @is_sound_so_far(orders) and every tins in batches { tins.size > 0 }
  claim if succeeds { @is_sound_so_far(orders) }
  claim identical(@dishes, old @dishes)
  claim if succeeds {
    every each: Int, action: Action, tin: Int {
      action is :set_aside(_) | :empty
        or handled(@tasks, each, action, tin)
          == handled(old @tasks, each, action, tin)
            + if each == dish and is_to_come(action, @dishes[dish], 0) {
              batches.sum(tins => portions_in(tins, tin))
            } else {
              0
            }
    }
  }

  for tins in batches { @add_batch(orders, dish, tins, 0, none) }
}

// Adds the tasks that take these portions from `first_step` to their tins.
fn Plan.add_batch(
  edit self,
  orders: [Order],
  dish: Size,
  tins: [Tin],
  first_step: Size,
  after: TaskId?,
) {
  proved require @is_sound_so_far(orders) and tins.size > 0
  proved require steps_had(@tasks, after) == first_step
  proved require dish < @dishes.size and first_step <= @dishes[dish].recipe.steps.size
  proved require if after is some(id) {
    @tasks.get(id) is some(last) and last.dish == dish and leaves(last, @batch_count, tins, orders)
  }

  claim if succeeds {
    @is_sound_so_far(orders) and @extends(old self, old @batch_count)
  }

  claim identical(@dishes, old @dishes)
  claim if succeeds {
    every each: Int, action: Action, tin: Int {
      action is :set_aside(_) | :empty
        or handled(@tasks, each, action, tin)
          == handled(old @tasks, each, action, tin)
            + if each == dish and is_to_come(action, @dishes[dish], first_step) {
              portions_in(tins, tin)
            } else {
              0
            }
    }
  }

  recipe = @dishes[dish].recipe
  steps = recipe.steps
  var batch = Batch { dish, number: @batch_count, tins, last_task: after }
  @batch_count += 1

  spec whole = batch
  for at in first_step..steps.size {
    // Each task is sound when it's added, and no earlier one changes.
    invariant @is_sound_so_far(orders) and @extends(old self, old @batch_count)

    // The batch has had the steps before this one.
    invariant is_at(@tasks, orders, batch, at)

    // No portion has been lost or repeated.
    invariant @carries_on(batch, at, old self, whole, first_step)

    @empty_before(orders, edit batch, at)
    step = steps[at]
    for done, ingredient in step.adds {
      // What's left of the batch agrees on each ingredient that has been looked at.
      invariant every earlier in step.adds[..done] {
        agree_on(orders, batch.tins, earlier.name.key)
      }

      invariant batch.dish == dish and batch.number == old @batch_count < @batch_count
      invariant is_at(@tasks, orders, batch, at) and @is_ready_for(batch, at)
      invariant @carries_on(batch, at, old self, whole, first_step)

      // allow(may-not-terminate): each batch that's set aside is smaller, and has one more ingredient that none of it wants
      @separate(orders, edit batch, at, ingredient.name.key)
    }

    batch.pot_kind = batch.pot_kind else recipe.pot_needed_at(at)
    spec before = @tasks
    @add_task(edit batch, :cook(at), step.work, step.seconds_for(batch.tins.size))
    proof stays_sound(before, @tasks[before.size], orders, @dishes)
  }

  rinsing = if batch.pot_kind is none { 0 } else { seconds_to_rinse }
  @add_task(edit batch, :fill, :prep, batch.tins.size * seconds_to_fill_a_portion + rinsing)
}

// Empties the batch's pot if this step is of another kind.
fn Plan.empty_before(edit self, orders: [Order], edit batch: Batch, step: Size) {
  proved require @is_sound_so_far(orders) and batch.number < @batch_count
  proved require batch.dish < @dishes.size and step < @dishes[batch.dish].recipe.steps.size
  proved require is_at(@tasks, orders, batch, step)
  claim if succeeds {
    @is_sound_so_far(orders) and @extends(old self, batch.number)
  }

  claim if succeeds {
    is_at(@tasks, orders, batch, step) and @is_ready_for(batch, step)
  }

  claim identical(@dishes, old @dishes) and batch.dish == old batch.dish
  claim batch.number == old batch.number
  claim if succeeds { @carries_on(batch, step, old self, old batch, step) }

  own = batch.pot_kind else return
  if own == @dishes[batch.dish].recipe.kind_at(step) { return }
  @add_task(edit batch, :empty, :prep, seconds_to_empty)
  batch.pot_kind = none
}

// If only some of the batch was ordered without this ingredient, that part becomes a new batch.
fn Plan.separate(edit self, orders: [Order], edit batch: Batch, step: Size, name: Name) {
  proved require @is_sound_so_far(orders) and batch.number < @batch_count
  proved require is_at(@tasks, orders, batch, step) and @is_ready_for(batch, step)
  claim if succeeds {
    @is_sound_so_far(orders) and @extends(old self, batch.number)
  }

  claim if succeeds {
    is_at(@tasks, orders, batch, step) and agree_on(orders, batch.tins, name)
  }

  claim every tin in batch.tins { (old batch.tins).has(tin) }
  claim identical(@dishes, old @dishes) and batch.dish == old batch.dish
  claim batch.number == old batch.number and batch.pot_kind == old batch.pot_kind
  claim if succeeds { @carries_on(batch, step, old self, old batch, step) }

  aside = batch.tins.filter(tin => orders[tin].without.has(name))
  prove aside == batch.tins.filter(tin => refuses(orders, tin, name))
  if aside.is_empty() or aside.size == batch.tins.size { return }

  // Before the first step there's no food to set aside, so the two just start apart.
  if batch.last_task is not none {
    set_aside = SetAside { without: name, portions: aside.size, batch: @batch_count }
    @add_task(edit batch, :set_aside(set_aside), :prep, seconds_to_set_aside)
    proof stays_sound(old @tasks, @tasks[@tasks.size - 1], orders, @dishes)
  }

  batch.tins.retain(tin => not orders[tin].without.has(name))
  prove batch.tins == (old batch.tins).filter(tin => not refuses(orders, tin, name))
  prove is_at(@tasks, orders, batch, step)
  spec before = @tasks
  @add_batch(orders, batch.dish, aside, step, batch.last_task)
  proof later_tasks_change_no_steps(before, @tasks, batch.last_task)
}

fn Plan.add_task(edit self, edit batch: Batch, take action: Action, work: Work, seconds: Int) {
  if @tasks.size >= max_tasks {
    fail Refusal { reason: :too_many_tasks, message: "These orders take over {max_tasks} tasks." }
  }

  ml = batch.tins.size * @dishes[batch.dish].recipe.ml_per_portion
  @tasks.push(Task {
    dish: batch.dish,
    batch: batch.number,
    action,
    tins: batch.tins,
    after: batch.last_task,
    seconds,
    work,
    pot: if batch.pot_kind is some(own) { PotNeed { kind: own, ml } } else { none },
  })

  batch.last_task = @tasks.size - 1
}
