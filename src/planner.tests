import ./kitchen { Pot }
import ./samples {
  DrawnDay, chapati, named, recipe_from, sample_kitchen, sample_menu, thirty_orders,
}

fn rice_batches(kitchen: Kitchen) -> List<Int> {
  tasks = prepare(kitchen, thirty_orders(), sample_menu()[1..2]).plan.tasks
  tasks.filter(task => task.action is :fill).map(task => task.tins.size)
}

fn with_pots(sizes: [Int]) -> Kitchen {
  pots = List.filled_by(sizes.size, at => Pot { name: "pot {at}", ml: sizes[at] })
  Kitchen { burners: ["left", "middle", "right"], pots }
}

test "a dish that fits one pot is one batch" {
  expect rice_batches(with_pots([2_000, 6_000])) == [30]
  expect rice_batches(with_pots([5_999])) == [15, 15]
}

test "three small batches at once beat two that queue for the big pot" {
  expect rice_batches(with_pots([4_000, 2_000, 2_000])) == [10, 10, 10]
}

test "a kitchen that can't make a dish is refused" {
  expect rice_batches(with_pots([199])) fails Refusal { reason: :no_pot, .. }
  expect rice_batches(Kitchen { ..sample_kitchen(), burners: [] }) fails Refusal {
    reason: :no_burner,
    ..,
  }
}

test "a salad needs no pot or burner" {
  expect prepare(
    Kitchen { burners: [], pots: [] },
    thirty_orders(),
    sample_menu()[2..],
  ).plan.batch_count == 2
}

test "prep that comes before the tawa needs no pot of its own kind" {
  rolled = chapati
    .replace(`"mix","minutes":10,"pot_kind":"bowl"`, `"prep","minutes":10`)
    .replace(`"rest"`, `"prep"`)
  tawa = Pot { name: "tawa", ml: 900, kinds: [named("tawa")] }
  dish = Dish { name: named("rice"), recipe: recipe_from(rolled) }
  kitchen = Kitchen { burners: ["only"], pots: [tawa] }
  expect prepare(kitchen, thirty_orders(), [dish]).plan.batch_count == 1
}

test "a dish that's all made in a bowl is one batch" {
  dough = chapati.replace(`"stir"`, `"mix"`).replace("Tawa", "Bowl")
  dish = Dish { name: named("rice"), recipe: recipe_from(dough) }
  for kitchen in [with_pots([]), with_pots([30, 300])] {
    expect prepare(kitchen, thirty_orders(), [dish]).plan.batch_count == 1
  }
}

type PotSize = Int where 1 <= it <= 2_000

test "any kitchen with a pot for one portion gets a plan that it can finish" (
  day: DrawnDay,
  sizes: [PotSize; 3],
) {
  orders = day.orders()
  dishes = day.dishes().filter(dish => orders.any(order => order.portions.has(dish.name)))
  cooking = prepare(with_pots([300, sizes[0], sizes[1], sizes[2]]), orders, dishes)
  expect time_taken(cooking) <= Duration.from_seconds(cooking.plan.tasks.sum(task => task.seconds))
}
