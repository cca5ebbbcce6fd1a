// What it means for a plan to be right. These are only used by claims.
part of plan

// How many of a tin's portions of a dish these tasks take through one step, or fill it with.
pub spec fn handled(tasks: [Task], dish: Int, action: Action, tin: Int) -> Int {
  tasks.sum(task => if task.dish == dish and task.action == action {
    portions_in(task.tins, tin)
  } else {
    0
  })
}

pub spec fn ordered(orders: [Order], dish: Name, tin: Int) -> Int {
  orders.get(tin)?.portions.get(dish) else 0
}

// Whether every portion that has had `steps_had` steps of this dish still needs the action.
pub spec fn is_to_come(action: Action, dish: Dish, steps_had: Int) -> Bool {
  action is :fill or action is :cook(step) and steps_had <= step < dish.recipe.steps.size
}

pub spec fn portions_in(tins: [Tin], tin: Int) -> Int { tins.count(each => each == tin) }

pub spec fn refuses(orders: [Order], tin: Int, name: Name) -> Bool {
  orders.get(tin) is some(order) and order.without.has(name)
}

// Either all of these portions were ordered without the ingredient, or none was.
pub spec fn agree_on(orders: [Order], tins: [Tin], name: Name) -> Bool {
  every a in tins {
    every b in tins { refuses(orders, a, name) == refuses(orders, b, name) }
  }
}

// A task asks for the time and the equipment that its work takes, and any pot has room for all its
// portions. A step's portions agree on each of its ingredients. A setting aside names just as
// many portions as were ordered without its ingredient, and they're some but not all of the batch.
pub spec fn suits_recipe(task: Task, orders: [Order], dishes: [Dish]) -> Bool {
  recipe = dishes.get(task.dish)?.recipe else return false
  portions = task.tins.size
  if portions == 0 { return false }
  if task.pot is some(need) and need.ml != portions * recipe.ml_per_portion { return false }
  match task.action {
    :cook(at) => recipe.steps.get(at) is some(step)
      and task.work == step.work
      and task.seconds == 60 * step.minutes + step.seconds_per_portion * portions
      and is_in_right_pot(task, kind_of(recipe.steps, at))
      and every ingredient in step.adds { agree_on(orders, task.tins, ingredient.name.key) }
    :set_aside(aside) => task.work is :prep
      and task.seconds == 60
      and aside.portions == task.tins.count(tin => refuses(orders, tin, aside.without))
      and 0 < aside.portions < portions
      and aside.batch != task.batch
    :fill => task.work is :prep
      and task.seconds == 10 * portions + if task.pot is none { 0 } else { 60 }
    :empty => task.work is :prep and task.seconds == 120 and task.pot is not none
  }
}

// A step takes no pot of another kind than its own, and none at all if that's "bowl". Otherwise
// only prep may do without.
spec fn is_in_right_pot(task: Task, own: Kind) -> Bool {
  if task.pot?.kind is some(asked) {
    asked == own and own != kind.bowl
  } else {
    own == kind.bowl or task.work is :prep
  }
}

// The kind of pot that a batch is in once the task `last` is done, or none if it's in no pot.
spec fn pot_left_by(tasks: [Task], last: TaskId?, batch: Size) -> Kind? {
  task = try tasks.get(try last)
  if task.batch == batch and task.action is not :empty { task.pot?.kind } else { none }
}

// A batch stays in its pot until that's emptied, and goes into one only for a step that needs it.
// It's emptied exactly if its next step is of another kind, and before any setting aside.
spec fn keeps_its_pot(before: [Task], task: Task, steps: [Step]) -> Bool {
  held = pot_left_by(before, task.after, task.batch)
  next = steps_had(before, task.after)
  is_leaving = held is some(own) and next < steps.size and own != kind_of(steps, next)
  is_entering = held is none and task.action is :cook(_) and task.work.needs_pot
  (task.action is :empty) == is_leaving and (is_entering or task.pot?.kind == held)
}

// Whether `earlier` leaves this batch with just these portions. Only a setting aside changes them.
pub spec fn leaves(earlier: Task, batch: Size, tins: [Tin], orders: [Order]) -> Bool {
  match earlier.action {
    :cook(_) | :empty => batch == earlier.batch and tins == earlier.tins
    :set_aside(aside) => if batch == earlier.batch {
      tins == earlier.tins.filter(tin => not refuses(orders, tin, aside.without))
    } else {
      batch == aside.batch
        and tins == earlier.tins.filter(tin => refuses(orders, tin, aside.without))
    }
    :fill => false
  }
}

// How many steps of its recipe some food has had, once the task `last` is done.
pub spec fn steps_had(tasks: [Task], last: TaskId?) -> Int {
  decreases tasks.size

  id = last else return 0
  task = tasks.get(id) else return 0
  steps_had(tasks[..id], task.after) + if task.action is :cook(_) { 1 } else { 0 }
}

// A batch is one line of tasks, so its next task waits for its last, and no food is used twice.
pub spec fn is_last_of(tasks: [Task], batch: Size, last: TaskId?) -> Bool {
  every id, task in tasks {
    if task.batch == batch {
      last is some(at) and id <= at < tasks.size and tasks[at].batch == batch
    }
  }
}

// A task gets the food that the one it waits for left, and does the next step.
// The tins are filled only after the last step.
pub spec fn follows(before: [Task], task: Task, orders: [Order], dishes: [Dish]) -> Bool {
  is_in_turn = match task.action {
    :cook(at) => at == steps_had(before, task.after)
    :set_aside(_) | :empty => true
    :fill => dishes.get(task.dish) is some(dish)
      and dish.recipe.steps.size == steps_had(before, task.after)
  }

  is_in_turn
    and (dishes.get(task.dish) is some(own) and keeps_its_pot(before, task, own.recipe.steps))
    and is_last_of(before, task.batch, task.after)
    and if task.after is some(id) {
      before.get(id) is some(earlier)
        and earlier.dish == task.dish
        and leaves(earlier, task.batch, task.tins, orders)
    }
}

pub spec fn is_sound(tasks: [Task], orders: [Order], dishes: [Dish]) -> Bool {
  opaque

  every id, task in tasks {
    suits_recipe(task, orders, dishes) and follows(tasks[..id], task, orders, dishes)
  }
}

// At each step of each dish, and when the tins are filled, the batches add up to exactly the
// portions ordered.
pub spec fn adds_up(tasks: [Task], orders: [Order], dishes: [Dish]) -> Bool {
  every at, dish in dishes {
    every action: Action, tin: Int {
      if is_to_come(action, dish, 0) {
        handled(tasks, at, action, tin) == ordered(orders, dish.name, tin)
      }
    }
  }
}

pub spec fn is_plan_for(plan: Plan, orders: [Order], dishes: [Dish]) -> Bool {
  identical(plan.dishes, dishes)
    and is_sound(plan.tasks, orders, dishes)
    and adds_up(plan.tasks, orders, dishes)
}

// The plan is for just these orders: it has each dish that was ordered once, and is right for it.
pub spec fn Plan.fills(self, orders: [Order]) -> Bool {
  is_plan_for(self, orders, @dishes)
    and (every a, first in @dishes {
      every b, second in @dishes { a == b or first.name != second.name }
    })
    and every order in orders {
      every name, _ in order.portions {
        any dish in @dishes { dish.name == name }
      }
    }
}
