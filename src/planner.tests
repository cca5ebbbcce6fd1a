import random
import ./kitchen { Pot }
import ./recipe { Recipe }
import ./samples {
  DrawnDay, DrawnKinds, DrawnKitchen, ordinary_morning, chapati, every_kind, kind_of_step,
  kinds_of_pot, named, recipe_from, sample_kitchen, sample_menu, thirty_orders,
}

fn rice_batches(kitchen: Kitchen) -> List<Int> {
  tasks = prepare(kitchen, thirty_orders(), sample_menu()[1..2]).plan.tasks
  tasks.filter(task => task.action is :fill).map(task => task.tins.size)
}

fn with_pots(sizes: [Int]) -> Kitchen {
  pots = List.filled_by(sizes.size, at => Pot { name: "pot {at}", ml: sizes[at] })
  Kitchen { burners: ["left", "middle", "right"], pots }
}

test "a dish that fits one pot is one batch" {
  expect rice_batches(with_pots([2_000, 6_000])) == [30]
  expect rice_batches(with_pots([5_999])) == [15, 15]
}

test "three small batches at once beat two that queue for the big pot" {
  expect rice_batches(with_pots([4_000, 2_000, 2_000])) == [10, 10, 10]
}

test "a kitchen that can't make a dish is refused" {
  expect rice_batches(with_pots([199])) fails Refusal { reason: :no_pot, .. }
  expect rice_batches(Kitchen { ..sample_kitchen(), burners: [] }) fails Refusal {
    reason: :no_burner,
    ..,
  }
}

test "a salad needs no pot or burner" {
  expect prepare(
    Kitchen { burners: [], pots: [] },
    thirty_orders(),
    sample_menu()[2..],
  ).plan.batch_count == 2
}

test "prep that comes before the tawa needs no pot of its own kind" {
  rolled = chapati
    .replace(`"mix","minutes":10,"pot_kind":"bowl"`, `"prep","minutes":10`)
    .replace(`"rest"`, `"prep"`)
  tawa = Pot { name: "tawa", ml: 900, kinds: [named("tawa")] }
  dish = Dish { name: named("rice"), recipe: recipe_from(rolled) }
  kitchen = Kitchen { burners: ["only"], pots: [tawa] }
  expect prepare(kitchen, thirty_orders(), [dish]).plan.batch_count == 1
}

test "a dish that's all made in a bowl is one batch" {
  dough = chapati.replace(`"stir"`, `"mix"`).replace("Tawa", "Bowl")
  dish = Dish { name: named("rice"), recipe: recipe_from(dough) }
  for kitchen in [with_pots([]), with_pots([30, 300])] {
    expect prepare(kitchen, thirty_orders(), [dish]).plan.batch_count == 1
  }
}

// Plans the dishes in the order that a day does.
fn planned(kitchen: Kitchen, orders: [Order], menu: [Dish]) -> Cooking {
  dishes = order.dishes_in(orders).map(name => {
    menu.first_where(dish => dish.name == name) else panic("that's no dish")
  })

  prepare(kitchen, orders, dishes)
}

test "the order in which a tin lists its dishes makes no difference" (
  day: DrawnDay,
  kitchen: DrawnKitchen,
  seed: u32,
) {
  var rng = random.new(seed)
  shuffled = day.orders().map(tin => {
    var portions = tin.portions.map((dish, count) => (dish, count))
    rng.shuffle(edit portions)
    Order { ..tin, portions: Map.of_pairs(portions) }
  })

  expect planned(kitchen.kitchen(), shuffled, day.dishes())
    == planned(kitchen.kitchen(), day.orders(), day.dishes())
}

// Tries each of three limits for each of four dishes. One that's all prep is a single batch.
fn soonest_of_all(kitchen: Kitchen, orders: [Order], dishes: [Dish]) -> Duration? {
  choices = Set.of(kitchen.pots.map(pot => pot.ml / 200)).keys()
  times = List.filled_by(81, number => {
    limits = List.filled_by(4, at => {
      if dishes[at].recipe.steps.all(step => step.work is :prep) { return 30 }
      Int(choices[number / [1, 3, 9, 27][at] % 3 % choices.size])
    })

    time_taken(Cooking(kitchen, plan.make(orders, dishes, limits)))
  })

  times.min()
}

test "an ordinary morning gets the batch sizes that are ready soonest" (seed: u32) {
  set_time_limit(120s)
  (kitchen, orders, dishes) = ordinary_morning(seed)
  expect time_taken(prepare(kitchen, orders, dishes)) == soonest_of_all(kitchen, orders, dishes)
}

type PotSize = Int where 1 <= it <= 2_000

test "any kitchen with a pot for one portion gets a plan that it can finish" (
  day: DrawnDay,
  sizes: [PotSize; 3],
  kinds: [DrawnKinds; 3],
) {
  orders = day.orders()
  dishes = day.dishes().filter(dish => orders.any(order => order.portions.has(dish.name)))
  var kitchen = with_pots([300, sizes[0], sizes[1], sizes[2]])
  for at, drawn in [every_kind, kinds[0], kinds[1], kinds[2]] {
    kitchen.pots[at].kinds = drawn.kinds()
  }

  cooking = prepare(kitchen, orders, dishes)
  expect time_taken(cooking) <= Duration.from_seconds(cooking.plan.tasks.sum(task => task.seconds))
}

fn has_pots_for(kitchen: Kitchen, recipe: Recipe) -> Bool {
  for at, step in recipe.steps {
    wanted = kind_of_step(recipe, at)
    if step.work is :prep or wanted == "bowl" { continue }
    if not kitchen.pots.any(
      pot => pot.ml >= recipe.ml_per_portion and kinds_of_pot(pot).has(wanted)
    ) {
      return false
    }
  }

  true
}

// With `is_greedy` she starts all that she can before she finishes anything, which ties up the most
// pots.
test "a day is refused exactly if a pot is lacking, and can otherwise be finished in any order" (
  day: DrawnDay,
  pots: [(PotSize, DrawnKinds); 4],
  seed: u32,
  is_greedy: Bool,
) {
  orders = day.orders()
  dishes = day.dishes().filter(dish => orders.any(order => order.portions.has(dish.name)))
  var kitchen = with_pots(pots.map(((ml, _)) => Int(ml)))
  for at, (_, drawn) in pots { kitchen.pots[at].kinds = drawn.kinds() }
  if not dishes.all(dish => has_pots_for(kitchen, dish.recipe)) {
    expect prepare(kitchen, orders, dishes) fails Refusal { reason: :no_pot, .. }
    return
  }

  var cooking = prepare(kitchen, orders, dishes), rng = random.new(seed)
  var ids = List.filled_by(cooking.plan.tasks.size, id => Size(id))
  while not cooking.is_finished() {
    rng.shuffle(edit ids)
    if is_greedy { ids.sort_by(id => cooking.is_running(id)) }
    now = Moment.epoch()
    expect ids.any(id => cooking.start(id, now) or cooking.finish(id, now))
  }

  expect cooking.pot_batches.all(batch => batch is none)
}
