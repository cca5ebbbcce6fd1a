// A task as the cook reads it. She counts tins, batches and pairs of hands from 1.
part task_view_rules

import json { Json }
import ./cooking { Run }
import ./guide { Guide }
import ./kitchen { Kitchen }
import ./local_time
import ./name { Name }
import ./order { Order }
import ./plan { Task, TaskId, Tin }
import ./recipe { Hundredths, Ingredient, Recipe }
import ./spelling { Spelling }

pub type TaskStatus = waiting | running | overdue | done
pub data Measure { name: Spelling, amount: Hundredths, unit: Text }
pub data Helping { tin: Int, customer: Text, portions: Int }

// Until the task is done, its times and equipment are what's expected.
pub data TaskView {
  id: TaskId,
  status: TaskStatus,
  dish: Name,
  batch: Int,
  portions: Int,
  text: Text,
  add: List<Measure>,
  leave_out: List<Name>,
  fill: List<Helping>,
  hands: Int?,
  burner: Text?,
  pot: Text?,
  start: Text,
  end: Text,
}

pub TaskView is Json

pub fn of(guide: Guide, id: TaskId) -> TaskView {
  spec planned = guide.cooking.plan.tasks[id]
  spec on_menu = guide.cooking.plan.dishes[planned.dish]
  claim result.id == id and result.dish == on_menu.name and result.portions == planned.tins.size
  claim result.batch == planned.batch + 1
  claim shows(result, guide.forecast.runs[id], guide.cooking.kitchen)
  claim if planned.action is :cook(at) {
    are_scaled(
      result.add,
      wanted(on_menu.recipe.steps[at].adds, guide.day.orders, planned.tins),
      on_menu.recipe.serves,
      result.portions,
    )
  } else {
    result.add.is_empty() and result.leave_out.is_empty()
  }

  // No portion gets an ingredient that it was ordered without, and none misses any other.
  claim if guide.day.is_valid() and planned.action is :cook(at) {
    every tin in planned.tins {
      every ingredient in on_menu.recipe.steps[at].adds {
        is_refused = plan.refuses(guide.day.orders, tin, ingredient.name.key)
        result.leave_out.has(ingredient.name.key) == is_refused
          and result.add.any(added => added.name == ingredient.name) != is_refused
      }
    }
  }

  claim if planned.action is :cook(at) {
    result.text == with_reminder(result.leave_out, on_menu.recipe.steps[at].text)
  }

  claim if planned.action is :fill {
    share_out(result.fill, planned.tins, guide.day.orders)
  } else {
    result.fill.is_empty()
  }

  kitchen = guide.cooking.kitchen
  task = guide.cooking.plan.tasks[id]
  dish = guide.cooking.plan.dishes[task.dish]
  run = guide.forecast.runs[id]

  ingredients = if task.action is :cook(at) { dish.recipe.steps[at].adds[..] } else { [] }

  // A batch's portions agree on each ingredient, so one portion's wish is the whole batch's.
  prove if guide.day.is_valid() {
    every each in ingredients { plan.agree_on(guide.day.orders, task.tins, each.name.key) }
  }

  (add, leave_out) = measure(guide.day.orders, task.tins, dish.recipe, ingredients)

  TaskView {
    id,
    status: status(guide, id),
    dish: dish.name,
    batch: task.batch + 1,
    portions: task.tins.size,
    text: with_reminder(leave_out, instruction(guide, task)),
    add,
    leave_out,
    fill: if task.action is :fill { helpings(guide, task) } else { [] },
    hands: run.equipment.hands.map(pair => pair + 1),
    burner: run.equipment.burner.map(burner => Text(kitchen.burners[burner])),
    pot: run.equipment.pot.map(pot => Text(kitchen.pots[pot].name)),
    start: local_time.text(run.start),
    end: local_time.text(run.end),
  }
}

// Returns how much of each ingredient goes into these portions, and the names of those that don't.
fn measure(
  orders: [Order],
  tins: [Tin],
  recipe: Recipe,
  ingredients: [Ingredient],
) -> (List<Measure>, List<Name>) {
  // The cook is never told to add what one of the portions was ordered without.
  claim every added in result.0 {
    every tin in tins { not plan.refuses(orders, tin, added.name.key) }
  }

  claim every name in result.1 {
    any tin in tins { plan.refuses(orders, tin, name) }
  }

  claim result.0.size + result.1.size == ingredients.size
  claim are_scaled(result.0, wanted(ingredients, orders, tins), recipe.serves, tins.size)
  claim every ingredient in ingredients {
    result.1.has(ingredient.name.key) or result.0.any(added => added.name == ingredient.name)
  }

  var add = List<Measure>(), leave_out = List<Name>()
  for ingredient in ingredients {
    if plan.goes_in(orders, tins, ingredient.name.key) {
      amount = recipe.scale(ingredient.amount, tins.size)
      add.push(Measure { name: ingredient.name, amount, unit: ingredient.unit })
    } else {
      leave_out.push(ingredient.name.key)
    }
  }

  (add, leave_out)
}

fn status(guide: Guide, id: TaskId) -> TaskStatus {
  if guide.cooking.is_done(id) { return :done }
  run = guide.cooking.running.first_where(run => run.task == id) else return :waiting
  if run.end < guide.now { :overdue } else { :running }
}

fn instruction(guide: Guide, task: Task) -> Text {
  match task.action {
    :cook(step) => guide.cooking.plan.dishes[task.dish].recipe.steps[step].text
    :set_aside(aside) => "Before the {aside.without} goes in, set aside {aside.portions} of these "
      + "{task.tins.size} portions in a bowl, as batch {aside.batch + 1}."
    :empty => "Empty the pot into a bowl, and rinse the pot."
    :fill => if task.pot is none { "Fill the tins." } else { "Fill the tins, and rinse the pot." }
  }
}

// A hurried cook reads only the text, which may well say to add what she has to leave out.
fn with_reminder(leave_out: [Name], text: Str) -> Text {
  if leave_out.is_empty() { return text }
  "Leave out {leave_out.map(name => name.as_str()).join(", ")}. {text}"
}

// What each tin gets from the task's batch.
pub fn helpings(guide: Guide, task: Task) -> List<Helping> {
  claim share_out(result, task.tins, guide.day.orders)

  var counts = Map<Int, Int>()
  tins = task.tins.sorted()
  for at, tin in tins {
    invariant every _, count in counts { count >= 1 }
    invariant every each: Int {
      (counts.get(each) else 0) == plan.portions_in(tins[..at], each)
    }

    invariant every each: Int {
      counts.entry_list()
          .sum((MapEntry { key, value: count }) => if key == each { count } else { 0 })
        == plan.portions_in(tins[..at], each)
    }

    counts.increment(tin)
  }

  counts.map((tin, portions) => Helping {
    tin: tin + 1,
    customer: guide.day.orders[tin].customer,
    portions,
  })
}
