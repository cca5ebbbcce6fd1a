import ./samples {
  DrawnDay, Few, chapati, cooker_dal, kind_of_step, named, recipe_from, sample_menu, thirty_orders,
}

fn Plan.outline(self, batch: Size) -> Text {
  @tasks
    .filter(task => task.batch == batch)
    .map(task => match task.action {
      :cook(step) => "step {step} for {task.tins.size}"
      :set_aside(aside) => "{aside.portions} without {aside.without} to batch {aside.batch}"
      :empty => "empty {task.tins.size}"
      :fill => "fill {task.tins.size}"
    })
    .join(", ")
}

test "batches are as few and as even as the limit allows" {
  sizes = divide(List.filled(31, Tin(0)), 15).map(batch => batch.size)
  expect sizes == [11, 10, 10]
  expect divide([], 5).is_empty()
}

test "portions share a pot until an ingredient divides them" {
  plan = make(thirty_orders(), sample_menu()[..1], [30])
  expect plan.outline(0)
    == "step 0 for 30, step 1 for 30, 6 without garlic to batch 1, "
      + "step 2 for 24, 4 without chilli to batch 2, step 3 for 20, fill 20"
  expect plan.outline(1) == "step 2 for 6, step 3 for 6, fill 6"
  expect plan.outline(2) == "step 3 for 4, fill 4"
}

test "portions that differ in the first step start apart" {
  plan = make(thirty_orders(), sample_menu()[2..], [30])
  expect plan.outline(0) == "step 0 for 24, fill 24" and plan.outline(1) == "step 0 for 6, fill 6"
  expect plan.tasks.all(task => task.pot is none)
}

test "a day of too many tasks is refused" {
  orders = List.filled(300, thirty_orders()[0])
  expect make(orders, sample_menu(), [1, 1, 1]) fails Refusal { reason: :too_many_tasks, .. }
}

fn only_dal(recipe: Str) -> List<Dish> {
  [Dish { name: named("dal"), recipe: recipe_from(recipe) }]
}

fn Plan.pots(self, batch: Size) -> List<Text> {
  @tasks.filter(task => task.batch == batch).map(task => task.pot?.kind.text() else "")
}

test "a pot is emptied when the kind changes, before any setting aside" {
  plan = make(thirty_orders(), only_dal(cooker_dal), [30])
  expect plan.outline(0)
    == "step 0 for 30, step 1 for 30, empty 30, 6 without garlic to batch 1, step 2 for 24, fill 24"
  expect plan.pots(0) == ["pressure cooker", "pressure cooker", "pressure cooker", "", "pot", "pot"]
  expect plan.pots(1) == ["pot", "pot"]
}

test "portions that are set aside get each remaining step in its kind" {
  early_garlic = `"minutes":10,"adds":[{"name":"garlic","amount":1,"unit":"g"}]`
  plan = make(thirty_orders(), only_dal(cooker_dal.replace(`"minutes":10`, early_garlic)), [30])
  expect plan.outline(1) == "step 1 for 6, empty 6, step 2 for 6, fill 6"
  expect plan.pots(1) == ["pressure cooker", "pressure cooker", "pot", "pot"]
}

test "a bowl takes no pot, and needs no emptying" {
  plan = make(thirty_orders(), only_dal(chapati), [30])
  expect plan.outline(0)
    == "step 0 for 30, step 1 for 30, step 2 for 30, empty 30, step 3 for 30, fill 30"
  expect plan.pots(0) == ["", "", "tawa", "tawa", "", ""]
}

test "a task that an older build saved needs the pot that it did, or none" {
  for task in make(thirty_orders(), only_dal(each(chapati, cooker_dal)), [30]).tasks {
    Task { dish, batch, action, tins, after, seconds, work, pot } = task

    // The first builds saved no kind, which reads as "pot". Later ones saved "bowl" for no pot.
    for unused in [kind.plain, kind.bowl] {
      (pot_ml, pot_kind) = (pot?.ml, pot?.kind else unused)
      saved = TaskV1 { dish, batch, action, tins, after, seconds, work, pot_ml, pot_kind }
      expect Task.upgrade(saved) == task
    }
  }
}

test "emptying counts toward the day's tasks" {
  orders = List.filled(201, thirty_orders()[0])
  expect make(orders[..200], only_dal(cooker_dal), [1]).tasks.size == 1_000
  expect make(orders, only_dal(cooker_dal), [1]) fails Refusal { reason: :too_many_tasks, .. }
}

test "a name that a dish doesn't have makes no difference to how it's divided" (
  day: DrawnDay,
  limit: Few,
) {
  orders = day.orders()
  for dish in day.dishes() {
    narrowed = orders.map(order => Order {
      ..order,
      without: order.without.intersection(dish.recipe.names()),
    })

    expect make(orders, [dish], [limit + 1]).tasks == make(narrowed, [dish], [limit + 1]).tasks
  }
}

// What has really happened to the food in a pot or a bowl.
data Food { portions: Int, pot: Text? = none, steps: List<Size> = [], ingredients: List<Name> = [] }

// This carries out the tasks as a cook would, and looks at what ends up in each tin.
test "each tin gets the portions that it ordered, with just the right ingredients" (
  day: DrawnDay,
  limit: Few,
) {
  (orders, dishes) = (day.orders(), day.dishes())
  plan = make(orders, dishes, [limit + 1, limit + 2, 40])
  var foods = Map<Size, Food>(), last_tasks = Map<Size, TaskId>(), filled = Map<(Tin, Size), Int>()

  for id, task in plan.tasks {
    expect task.after == last_tasks.get(task.batch)
    last_tasks[task.batch] = id
    if task.after is none { foods[task.batch] = Food { portions: task.tins.size } }
    var food = foods.swap_remove(task.batch) else panic("the batch has no food")
    recipe = dishes[task.dish].recipe
    expect food.portions == task.tins.size
    if food.steps.size < recipe.steps.size {
      wanted = kind_of_step(recipe, food.steps.size)
      expect (task.action is :empty) == (food.pot is some(own) and own != wanted)
      if task.work is not :prep and wanted != "bowl" { food.pot = wanted }
    }

    expect task.pot?.ml == food.pot.map(_ => food.portions * recipe.ml_per_portion)
    expect task.pot?.kind.text() == food.pot

    match task.action {
      :cook(step) => {
        names = recipe.steps[step].adds.map(ingredient => ingredient.name.key)
        food.ingredients.extend(names.filter(name => goes_in(orders, task.tins, name)))
        food.steps.push(step)
        foods[task.batch] = food
      }
      :set_aside(aside) => {
        foods[aside.batch] = Food { ..food, portions: aside.portions, pot: none }
        foods[task.batch] = Food { ..food, portions: food.portions - aside.portions }
        last_tasks[aside.batch] = id
      }
      :empty => foods[task.batch] = Food { ..food, pot: none }
      :fill => for tin in task.tins {
        every_name = recipe.steps.flat_map(step => step.adds.map(ingredient => ingredient.name.key))
        expect food.ingredients == every_name.filter(name => not orders[tin].without.has(name))
        expect food.steps == List.filled_by(recipe.steps.size, step => Size(step))
        filled.increment((tin, task.dish))
      }
    }
  }

  expect foods.is_empty()
  for tin, order in orders {
    for at, dish in dishes {
      expect (filled.get((tin, at)) else 0) == (order.portions.get(dish.name) else 0)
    }
  }
}
