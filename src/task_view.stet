// A task as the cook reads it. She counts tins, batches and pairs of hands from 1.
import json { Json }
import ./guide { Guide }
import ./local_time
import ./name { Name }
import ./order { Order }
import ./plan { Task, TaskId, Tin }
import ./recipe { Hundredths, Ingredient, Recipe }

pub type TaskStatus = waiting | running | overdue | done
pub data Measure { name: Name, amount: Hundredths, unit: Text }
pub data Helping { tin: Int, customer: Text, portions: Int }

// Until the task is done, its times and equipment are what's expected.
pub data TaskView {
  id: TaskId,
  status: TaskStatus,
  dish: Name,
  batch: Int,
  portions: Int,
  text: Text,
  add: List<Measure>,
  leave_out: List<Name>,
  fill: List<Helping>,
  hands: Int?,
  burner: Text?,
  pot: Text?,
  start: Text,
  end: Text,
}

pub TaskView is Json

pub fn of(guide: Guide, id: TaskId) -> TaskView {
  kitchen = guide.cooking.kitchen
  task = guide.cooking.plan.tasks[id]
  dish = guide.cooking.plan.dishes[task.dish]
  run = guide.forecast.runs[id]

  ingredients = if task.action is :cook(at) { dish.recipe.steps[at].adds[..] } else { [] }
  (add, leave_out) = measure(guide.day.orders, task.tins, dish.recipe, ingredients)

  TaskView {
    id,
    status: status(guide, id),
    dish: dish.name,
    batch: task.batch + 1,
    portions: task.tins.size,
    text: instruction(guide, task),
    add,
    leave_out,
    fill: if task.action is :fill { helpings(guide, task) } else { [] },
    hands: run.equipment.hands.map(pair => pair + 1),
    burner: run.equipment.burner.map(burner => Text(kitchen.burners[burner])),
    pot: run.equipment.pot.map(pot => Text(kitchen.pots[pot].name)),
    start: local_time.text(run.start),
    end: local_time.text(run.end),
  }
}

// Returns how much of each ingredient goes into these portions, and the names of those that don't.
fn measure(
  orders: [Order],
  tins: [Tin],
  recipe: Recipe,
  ingredients: [Ingredient],
) -> (List<Measure>, List<Name>) {
  // The cook is never told to add what one of the portions was ordered without.
  claim every added in result.0 {
    every tin in tins { not plan.refuses(orders, tin, added.name) }
  }

  claim every name in result.1 {
    any tin in tins { plan.refuses(orders, tin, name) }
  }

  claim result.0.size + result.1.size == ingredients.size

  var add = List<Measure>(), leave_out = List<Name>()
  for ingredient in ingredients {
    if plan.goes_in(orders, tins, ingredient.name) {
      amount = recipe.scale(ingredient.amount, tins.size)
      add.push(Measure { name: ingredient.name, amount, unit: ingredient.unit })
    } else {
      leave_out.push(ingredient.name)
    }
  }

  (add, leave_out)
}

fn status(guide: Guide, id: TaskId) -> TaskStatus {
  if guide.cooking.is_done(id) { return :done }
  run = guide.cooking.running.first_where(run => run.task == id) else return :waiting
  if run.end < guide.now { :overdue } else { :running }
}

fn instruction(guide: Guide, task: Task) -> Text {
  match task.action {
    :cook(step) => guide.cooking.plan.dishes[task.dish].recipe.steps[step].text
    :set_aside(aside) => "Before the {aside.without} goes in, set aside {aside.portions} of these "
      + "{task.tins.size} portions in a bowl, as batch {aside.batch + 1}."
    :fill => if task.pot_ml is none {
      "Fill the tins."
    } else {
      "Fill the tins, and rinse the pot."
    }
  }
}

// What each tin gets from the task's batch.
pub fn helpings(guide: Guide, task: Task) -> List<Helping> {
  var counts = Map<Int, Int>()
  for tin in task.tins.sorted() { counts.increment(tin) }
  counts.map((tin, portions) => Helping {
    tin: tin + 1,
    customer: guide.day.orders[tin].customer,
    portions,
  })
}
